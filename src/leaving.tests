// Branches that leave or are renamed. main.tests takes both through the whole program.
import ./app { App }
import ./fixtures { jan }
import ./folder
import ./office {
  all_closed, checkouts_csv, complaint_with, hours_csv, pickups_csv, vans_csv, write_export,
}
import ./saving
import ./sheet { Problem }

with Fs, Disk, FileInfo, FileControl = office.stocked_county()

test "a branch that has left can't be listed twice, and can't be the only one" {
  expect complaint_with("hours.csv", hours_csv + "Eastside{all_closed}")
    == "hours.csv: line 4: Eastside is listed twice"
  expect complaint_with("hours.csv", hours_csv + "Depot{all_closed}\nDepot{",9-17".repeat(7)}")
    == "hours.csv: line 5: Depot is listed twice"
  expect complaint_with("hours.csv", "branch,mon,tue,wed,thu,fri,sat,sun\nDepot{all_closed}")
    == "hours.csv needs at least one branch that still opens"
}

test "a list or an exception that names a branch that has left is refused with its line" {
  expect complaint_with("hours.csv", hours_csv + "Depot{all_closed}") == "none"
  (name, contents, line) = each(
    ("checkouts.csv", checkouts_csv + "C7,Depot,2027-01-11", 8),
    ("vans.csv", vans_csv + "V3,Depot,2027-01-27,1", 5),
    ("pickups.csv", pickups_csv + "P3,Depot,2027-01-07,,2027-01-19,6", 4),
    (
      "exceptions.csv",
      "branch,first,last,hours,spread\n" + "Depot,2027-01-11,2027-01-11,9-17,1",
      2,
    ),
  )
  expect complaint_with(name, contents)
    == "{name}: line {line}: hours.csv marks \"Depot\" as having left"
}

test "a branch that has left the lists doesn't hide the rest of an export" {
  run_as_written()
  Fs.write_file("county/hours.csv", hours_csv + "Westside{all_closed}")
  var rows = ["Westside", "Eastside"].map(name => "due,{name},C2,#11,#18")
  rows.push("hours,Westside,#11,09:00-17:00,closed")  // This needs no exceptions.csv.
  write_export(1, rows)
  expect folder.load("county").branches[0].dates.dues[1] == jan(18)
}

test "any kind of exported row that names an unknown branch is refused with its line" {
  row = each(
    "hours,Westside,2027-01-11,09:00-17:00,closed",
    "{each("due", "pickup", "van", "extra_van")},Westside,X,2027-01-11,2027-01-18",
  )
  rows = "kind,branch,id,was,now\ndue,Eastside,C2,2027-01-11,2027-01-18\n{row}"
  expect complaint_with("exports/changes-0001.csv", rows)
    .starts_with(`changes-0001.csv: line 3: hours.csv has no branch "Westside". If it has a new`)
}

// My book is never due earlier than I was told, even if my branch has a new name.
test "a new name in any of the files stops the program, unless it's in all, and loses no date" {
  run_as_written()
  var state = App.new(folder.load("county"), jan(13))
  for _ in 0..2 {  // The first export moves every kind of record, and the second has only hours.
    state.select_all_branches()
    state.set_hours(:closed)
    saving.export("county", edit state)
    state.move(columns: 15)
  }

  (name, new_name) = (each("Eastside", "Mill Road"), each("East End", "EASTSIDE"))
  naming = Fs.files.filter((_, contents) => contents.contains(name)).keys()
  chosen = each(1..1 << naming.size)  // a bit for each file
  for at, path in naming {
    if ((chosen >> at) & 1) == 1 { Fs.write_file(path, Fs.files[path].replace(name, new_name)) }
  }

  if chosen + 1 < (1 << naming.size) {
    expect folder.load("county") fails Problem { .. }
    return
  }

  for row, renamed in folder.load("county").branches {
    expect renamed.lists == state.branches[row].lists and renamed.changes.is_empty()
  }
}
