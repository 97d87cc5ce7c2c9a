import ./fixtures { jan }
import ./office {
  Desk, all_closed, checkouts_csv, complaint_with, exported, hours_csv, left, list_pickups,
  list_vans, pickups_csv, right, vans_csv, write_export,
}

with Fs, Disk, FileInfo, FileControl = office.stocked_county()

test "branches keep the file's order" {
  run_as_written()
  branches = load("county").branches
  expect branches.map(branch => branch.name) == ["Eastside", "Mill Road"]
  expect "{branches[1].calendar.hours_on(jan(9))}" == "09:30-13:00"
}

test "a spreadsheet's capitals, spaces and extra columns are accepted" {
  text = "\u{feff}Title,ID, Branch,Due\r\nEmma, C1 , Eastside, 2027-01-11\r\n"
  expect complaint_with("checkouts.csv", text) == "none"
}

test "a mistake in the hours is refused with its line" {
  expect complaint_with("hours.csv", hours_csv + "Eastside{",9-17".repeat(7)}")
    == "hours.csv: line 4: Eastside is listed twice"
  expect complaint_with("hours.csv", hours_csv + "Hill{",9-5".repeat(7)}")
    == "hours.csv: mon: must be closed, or 24-hour times such as 9:30-17, on line 4"
  expect complaint_with("hours.csv", "branch,mon,tue,wed,thu,fri,sat,sun")
    == "hours.csv lists no branches"
}

test "a branch that has left can't be listed twice, and can't be the only one" {
  expect complaint_with("hours.csv", hours_csv + "Eastside{all_closed}")
    == "hours.csv: line 4: Eastside is listed twice"
  expect complaint_with("hours.csv", hours_csv + "Depot{all_closed}\nDepot{",9-17".repeat(7)}")
    == "hours.csv: line 5: Depot is listed twice"
  expect complaint_with("hours.csv", "branch,mon,tue,wed,thu,fri,sat,sun\nDepot{all_closed}")
    == "hours.csv needs at least one branch that still opens"
}

test "a list or an exception that names a branch that has left is refused with its line" {
  expect complaint_with("hours.csv", hours_csv + "Depot{all_closed}") == "none"
  (name, contents, line) = each(
    ("checkouts.csv", checkouts_csv + "C7,Depot,2027-01-11", 8),
    ("vans.csv", vans_csv + "V3,Depot,2027-01-27,1", 5),
    ("pickups.csv", pickups_csv + "P3,Depot,2027-01-07,,2027-01-19,6", 4),
    (
      "exceptions.csv",
      "branch,first,last,hours,spread\n" + "Depot,2027-01-11,2027-01-11,9-17,1",
      2,
    ),
  )
  expect complaint_with(name, contents)
    == "{name}: line {line}: hours.csv marks \"Depot\" as having left"
}

test "a mistake in the checkouts is refused with its line" {
  expect complaint_with("checkouts.csv", checkouts_csv + "C7,Westside,2027-01-11")
    == `checkouts.csv: line 8: hours.csv has no branch "Westside"`
  expect complaint_with("checkouts.csv", checkouts_csv + "C1,Eastside,2027-01-11")
    == "checkouts.csv: line 8: C1 is listed twice"
  expect complaint_with("checkouts.csv", checkouts_csv + " ,Eastside,2027-01-11")
    == "checkouts.csv: id: can't be blank, on line 8"
  expect complaint_with("checkouts.csv", checkouts_csv + "C7,Eastside,2027-02-30")
    .ends_with("line 8")
}

test "a van can't bring a negative number of books" {
  expect complaint_with("vans.csv", vans_csv + "V3,Eastside,2027-01-27,-1").ends_with("line 5")
}

test "a reserved book is either on the shelf or on one of its branch's vans" {
  expect complaint_with(
    "pickups.csv",
    pickups_csv + "P3,Eastside,{each(",", "2027-01-07,V1")},2027-01-19,6",
  ) == "pickups.csv: line 4: give either a ready date or a van"
  expect complaint_with("pickups.csv", pickups_csv + "P3,Mill Road,,V2,2027-01-19,6")
    == "pickups.csv: line 4: no van run V2 goes to Mill Road"
}

test "a reserved book's days are counted from the van run that it names" {
  run_as_written()
  Fs.write_file(
    "county/vans.csv",
    vans_csv + "V3,Mill Road,2027-01-27,0\nV2,Mill Road,2027-01-06,0",
  )
  rows = ["P3,Eastside,,V2", "P4,Mill Road,,V1", "P5,Mill Road,,V2", "P6,Mill Road,,V3"]
  Fs.write_file(
    "county/pickups.csv",
    pickups_csv + rows.map(row => "{row},2027-01-05,2").join("\n"),
  )
  expect load("county").branches.map(branch => branch.dates.deadlines.map(day => day - jan(0)))
    == [[13, 19, 21], [14, 7, 28]]
}

test "a van run or a pickup needs a known branch, and an id of its own there" {
  expect complaint_with("pickups.csv", pickups_csv + "P1,Eastside,,V1,2027-01-19,6")
    == "pickups.csv: line 4: P1 is listed twice"
  expect complaint_with("pickups.csv", pickups_csv + "P3,Westside,,V1,2027-01-19,6")
    == `pickups.csv: line 4: hours.csv has no branch "Westside"`
  expect complaint_with("vans.csv", vans_csv + "V2,Eastside,2027-01-27,1")
    == "vans.csv: line 5: V2 is listed twice"
  expect complaint_with("vans.csv", vans_csv + "V3,Westside,2027-01-27,1")
    == `vans.csv: line 5: hours.csv has no branch "Westside"`
}

test "a promise that can't be kept is refused" {
  expect complaint_with("pickups.csv", pickups_csv + "P3,Eastside,,V1,2027-01-19,0")
    .ends_with("line 4")
  expect complaint_with("pickups.csv", pickups_csv + "P3,Eastside,9999-12-30,,9999-12-31,3")
    == "P3 would need an open day after 9999-12-31"
}

test "damaged exceptions are refused, and not dropped" {
  row = each(
    "Eastside,2027-01-12,2027-01-11,closed,1",
    "Eastside,2027-01-11,2027-01-11,closed,0",
    "Westside,2027-01-11,2027-01-11,closed,1",
    "Eastside,2027-01-11,2027-01-11,,1",
    "Eastside,2027-01-11,2027-01-12,widen,1",
    "Eastside,2027-01-11,2027-01-11,narrow,2",
  )
  expect complaint_with("exceptions.csv", "branch,first,last,hours,spread\n{row}")
    .contains("line 2")
}

test "a host is refused with its line, unless it's a closure's and is another branch that opens" {
  Fs.write_file("county/hours.csv", hours_csv + "Depot{all_closed}")
  (entry, host, reason) = each(
    ("closed", "Nowhere", `hours.csv has no branch "Nowhere"`),
    ("closed", "Eastside", "Eastside can't be its own host"),
    ("closed", "Depot", `hours.csv marks "Depot" as having left`),
    ("9-12", "Mill Road", "only a closure can have a host"),
    ("widen", "Mill Road", "only a closure can have a host"),
  )
  row = "Eastside,2027-01-11,2027-01-11,{entry},1,{host}"
  expect complaint_with("exceptions.csv", "branch,first,last,hours,spread,host\n{row}")
    == "exceptions.csv: line 2: {reason}"
}

test "a closure's host is saved as it was read" {
  rows = [
    "branch,first,last,hours,spread,host",
    "Eastside,2027-01-11,2027-01-12,closed,2,Mill Road",
    "Eastside,2027-01-12,2027-01-12,09:00-12:00,1,",
    "Mill Road,2027-01-14,2027-01-14,closed,1,",
  ]
  expect complaint_with("exceptions.csv", rows.join("\n")) == "none"
  expect plan_file.encode(load("county").branches).lines() == rows
}

test "exports are applied in order, except to books that have been renewed" {
  set_time_limit(120s)
  run_as_written()
  header = "kind,branch,id,was,now\n"
  for number in 1..9999 {
    Fs.write_file("county/exports/changes-{number.zero_pad(4)}.csv", header)
  }

  Fs.write_file(
    "county/exports/changes-10000.csv",
    header + "due,Eastside,C2,2027-01-18,2027-01-25",
  )
  Fs.write_file(
    "county/exports/changes-9999.csv",
    header + "due,Eastside,C2,2027-01-11,2027-01-18\ndue,Eastside,C3,2027-01-11,2027-01-12",
  )
  county = load("county")
  expect county.branches[0].dates.dues[1..3] == [jan(25), jan(13)] and county.last_export == 10_000
}

test "a newer list can rebook a van, but can only make a borrower's exported date later" {
  run_as_written()
  listed = each(11..=20)
  date = "2027-01-{listed}"
  rows = ["due", "pickup", "van"].map(kind => "{kind},Eastside,X,2027-01-12,2027-01-18\n")
  Fs.write_file("county/exports/changes-0001.csv", "kind,branch,id,was,now\n" + rows.join(""))
  Fs.write_file("county/checkouts.csv", checkouts_csv + "X,Eastside,{date}")
  Fs.write_file("county/pickups.csv", pickups_csv + "X,Eastside,2027-01-04,,{date},1")
  Fs.write_file("county/vans.csv", vans_csv + "X,Eastside,{date},0")

  county = load("county")
  told = county.branches[0].lists
  expect told.checkouts.last()?.due == jan(max(listed, 18))
  expect told.pickups.last()?.deadline == jan(max(listed, 18))
  expect told.vans.last()?.day == jan(if listed == 12 { 18 } else { listed })
  expect told.disputed_ids().size == if listed == 12 or listed >= 18 { 0 } else { 2 }
}

test "a branch that has left the lists doesn't hide the rest of an export" {
  run_as_written()
  Fs.write_file("county/hours.csv", hours_csv + "Westside{all_closed}")
  var rows = ["Westside", "Eastside"].map(name => "due,{name},C2,2027-01-11,2027-01-18\n")
  rows.push("hours,Westside,2027-01-11,09:00-17:00,closed")  // This needs no exceptions.csv.
  Fs.write_file("county/exports/changes-0001.csv", "kind,branch,id,was,now\n" + rows.join(""))
  expect load("county").branches[0].dates.dues[1] == jan(18)
}

test "any kind of exported row that names an unknown branch is refused with its line" {
  row = each(
    "hours,Westside,2027-01-11,09:00-17:00,closed",
    "{each("due", "pickup", "van", "extra_van")},Westside,X,2027-01-11,2027-01-18",
  )
  rows = "kind,branch,id,was,now\ndue,Eastside,C2,2027-01-11,2027-01-18\n{row}"
  expect complaint_with("exports/changes-0001.csv", rows)
    .starts_with(`changes-0001.csv: line 3: hours.csv has no branch "Westside". If it has a new`)
}

test "an export that's been edited to bring a date forward is refused" {
  edited = "kind,branch,id,was,now\ndue,Eastside,C2,2027-01-11,2027-01-09"
  expect complaint_with("exports/changes-0001.csv", edited)
    == "changes-0001.csv: line 2: this isn't a change that was exported"
}

test "a damaged count of exports is refused, and not taken for none" {
  expect complaint_with("export-count.txt", each("", "two", "-1"))
    == "export-count.txt: this isn't a count"
}

test "a list whose download failed is refused, and not taken for a list of nothing" {
  expect complaint_with("checkouts.csv", each("", "Error: the report timed out\n"))
    == "checkouts.csv: line 1: the header has no column called id"
}

fn list_van(day: Int) { list_vans(["V1,Eastside,#{day},5"]) }

test "a rebooked van stays on the day that the list and the newest export both give it"
    with Fs, Disk, FileInfo, FileControl = office.bare_county() {
  list_van(13)
  var desk = Desk.new()
  _ = desk.press("ceyxey")

  list_van(12)
  list_pickups(["P2,Eastside,,V1,#14,3"])
  desk = Desk.new()
  _ = desk.press("{left}cey")

  list_van(13)
  list_pickups(["P2,Eastside,,V1,#15,3"])
  desk = Desk.new()
  expect desk.state.change_count() == 0 and desk.state.current().pile_on(jan(13)).total() == 5
  _ = desk.press(" {right}cey")
  expect exported(4)[3..] == ["extra_van,Eastside,V1,#13,#15", "pickup,Eastside,P2,#15,#18"]

  desk = Desk.new()
  expect desk.state.change_count() == 0 and desk.state.current().dates.deliveries == [jan(15)]
}

type VanDay = Int where 11 <= it <= 16
type VanMove { was: VanDay, now: VanDay, is_extra: Bool } where was < now
type VanMoves = List<VanMove> where it.size <= 6

test "whatever was exported of a van, the newest row that has its listed day settles it" (
  history: VanMoves,
) with Fs, Disk, FileInfo, FileControl = office.bare_county() {
  for at, moved in history {
    kind = if moved.is_extra { "extra_van" } else { "van" }
    write_export(at + 1, [
      "{kind},Eastside,V1,#{moved.was},#{moved.now}",
      "van,Eastside,V2,#12,#13",
      "van,Central,V1,#13,#14",
    ])
  }

  for listed in 11..=16 {
    list_van(listed)
    found = load("county").branches[1].dates.deliveries[0] - jan(0)
    if history.last()?.now == listed { expect found == listed }

    newest = history.find_last_where(moved => moved.was == listed or moved.now == listed) else {
      expect found == listed
      continue
    }

    var day = history[newest].now
    for later in history[newest + 1..] {
      if later.was == day { day = later.now }
    }

    expect found == day
  }
}
