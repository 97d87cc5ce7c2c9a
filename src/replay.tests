// What the old exports do to the lists at each start. disputes.tests, hosting.tests and
// van_moves.tests have more on lost dates, sent books and rebooked vans.
import ./fixtures { jan }
import ./folder
import ./office { checkouts_csv, complaint_with, pickups_csv, vans_csv, write_export }

with Fs, Disk, FileInfo, FileControl = office.stocked_county()

test "exports are applied in order, except to books that have been renewed" {
  set_time_limit(120s)
  run_as_written()
  header = "kind,branch,id,was,now\n"
  for number in 1..9999 {
    Fs.write_file("county/exports/changes-{number.zero_pad(4)}.csv", header)
  }

  Fs.write_file(
    "county/exports/changes-10000.csv",
    header + "due,Eastside,C2,2027-01-18,2027-01-25",
  )
  Fs.write_file(
    "county/exports/changes-9999.csv",
    header + "due,Eastside,C2,2027-01-11,2027-01-18\ndue,Eastside,C3,2027-01-11,2027-01-12",
  )
  county = folder.load("county")
  expect county.branches[0].dates.dues[1..3] == [jan(25), jan(13)] and county.last_export == 10_000
}

test "a newer list can rebook a van, but can only make a borrower's exported date later" {
  run_as_written()
  listed = each(11..=20)
  date = "2027-01-{listed}"
  write_export(1, ["due", "pickup", "van"].map(kind => "{kind},Eastside,X,#12,#18"))
  Fs.write_file("county/checkouts.csv", checkouts_csv + "X,Eastside,{date}")
  Fs.write_file("county/pickups.csv", pickups_csv + "X,Eastside,2027-01-04,,{date},1")
  Fs.write_file("county/vans.csv", vans_csv + "X,Eastside,{date},0")

  county = folder.load("county")
  told = county.branches[0].lists
  expect told.checkouts.last()?.due == jan(max(listed, 18))
  expect told.pickups.last()?.deadline == jan(max(listed, 18))
  expect told.vans.last()?.day == jan(if listed == 12 { 18 } else { listed })
  expect told.disputed_ids().size == if listed == 12 or listed >= 18 { 0 } else { 2 }
}

test "an export that's been edited to bring a date forward is refused" {
  edited = "kind,branch,id,was,now\ndue,Eastside,C2,2027-01-11,2027-01-09"
  expect complaint_with("exports/changes-0001.csv", edited)
    == "changes-0001.csv: line 2: this isn't a change that was exported"
}

test "a damaged count of exports is refused, and not taken for none" {
  expect complaint_with("export-count.txt", each("", "two", "-1"))
    == "export-count.txt: this isn't a count"
}
