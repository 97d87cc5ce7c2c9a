import ./fixtures { jan }
import ./folder
import ./office { checkouts_csv, complaint_with, hours_csv, pickups_csv, vans_csv }

with Fs, Disk, FileInfo, FileControl = office.stocked_county()

test "branches keep the file's order" {
  run_as_written()
  branches = folder.load("county").branches
  expect branches.map(branch => branch.name) == ["Eastside", "Mill Road"]
  expect "{branches[1].calendar.hours_on(jan(9))}" == "09:30-13:00"
}

test "a spreadsheet's capitals, spaces and extra columns are accepted" {
  text = "\u{feff}Title,ID, Branch,Due\r\nEmma, C1 , Eastside, 2027-01-11\r\n"
  expect complaint_with("checkouts.csv", text) == "none"
}

test "a mistake in the hours is refused with its line" {
  expect complaint_with("hours.csv", hours_csv + "Eastside{",9-17".repeat(7)}")
    == "hours.csv: line 4: Eastside is listed twice"
  expect complaint_with("hours.csv", hours_csv + "Hill{",9-5".repeat(7)}")
    == "hours.csv: mon: must be closed, or 24-hour times such as 9:30-17, on line 4"
  expect complaint_with("hours.csv", "branch,mon,tue,wed,thu,fri,sat,sun")
    == "hours.csv lists no branches"
}

test "a mistake in the checkouts is refused with its line" {
  expect complaint_with("checkouts.csv", checkouts_csv + "C7,Westside,2027-01-11")
    == `checkouts.csv: line 8: hours.csv has no branch "Westside"`
  expect complaint_with("checkouts.csv", checkouts_csv + "C1,Eastside,2027-01-11")
    == "checkouts.csv: line 8: C1 is listed twice"
  expect complaint_with("checkouts.csv", checkouts_csv + " ,Eastside,2027-01-11")
    == "checkouts.csv: id: can't be blank, on line 8"
  expect complaint_with("checkouts.csv", checkouts_csv + "C7,Eastside,2027-02-30")
    .ends_with("line 8")
}

test "a van can't bring a negative number of books" {
  expect complaint_with("vans.csv", vans_csv + "V3,Eastside,2027-01-27,-1").ends_with("line 5")
}

test "a reserved book is either on the shelf or on one of its branch's vans" {
  expect complaint_with(
    "pickups.csv",
    pickups_csv + "P3,Eastside,{each(",", "2027-01-07,V1")},2027-01-19,6",
  ) == "pickups.csv: line 4: give either a ready date or a van"
  expect complaint_with("pickups.csv", pickups_csv + "P3,Mill Road,,V2,2027-01-19,6")
    == "pickups.csv: line 4: no van run V2 goes to Mill Road"
}

test "a reserved book's days are counted from the van run that it names" {
  run_as_written()
  Fs.write_file(
    "county/vans.csv",
    vans_csv + "V3,Mill Road,2027-01-27,0\nV2,Mill Road,2027-01-06,0",
  )
  rows = ["P3,Eastside,,V2", "P4,Mill Road,,V1", "P5,Mill Road,,V2", "P6,Mill Road,,V3"]
  Fs.write_file(
    "county/pickups.csv",
    pickups_csv + rows.map(row => "{row},2027-01-05,2").join("\n"),
  )
  expect folder.load("county").branches
      .map(branch => branch.dates.deadlines.map(day => day - jan(0)))
    == [[13, 19, 21], [14, 7, 28]]
}

test "a van run or a pickup needs a known branch, and an id of its own there" {
  expect complaint_with("pickups.csv", pickups_csv + "P1,Eastside,,V1,2027-01-19,6")
    == "pickups.csv: line 4: P1 is listed twice"
  expect complaint_with("pickups.csv", pickups_csv + "P3,Westside,,V1,2027-01-19,6")
    == `pickups.csv: line 4: hours.csv has no branch "Westside"`
  expect complaint_with("vans.csv", vans_csv + "V2,Eastside,2027-01-27,1")
    == "vans.csv: line 5: V2 is listed twice"
  expect complaint_with("vans.csv", vans_csv + "V3,Westside,2027-01-27,1")
    == `vans.csv: line 5: hours.csv has no branch "Westside"`
}

test "a promise that can't be kept is refused" {
  expect complaint_with("pickups.csv", pickups_csv + "P3,Eastside,,V1,2027-01-19,0")
    .ends_with("line 4")
  expect complaint_with("pickups.csv", pickups_csv + "P3,Eastside,9999-12-30,,9999-12-31,3")
    == "P3 would need an open day after 9999-12-31"
}

test "a list whose download failed is refused, and not taken for a list of nothing" {
  expect complaint_with("checkouts.csv", each("", "Error: the report timed out\n"))
    == "checkouts.csv: line 1: the header has no column called id"
}
