// Exporting one branch at a time, through the files and the screen.
import io
import ./fixtures { jan }
import ./office { Desk, down, hours_rows, lines_of, list_pickups, right, up, write }

with Fs, Disk, FileInfo, FileControl = fixtures.county_disk()

const header: List<Text> = ["kind,branch,id,was,now"]

const eastside_rows: List<Text> = [
  "hours,Eastside,#13,09:00-17:00,closed",
  "hours,Eastside,#14,09:00-17:00,closed",
  "pickup,Eastside,P1,#13,#15",
  "due,Eastside,C1,#14,#15",
]

const mill_road_rows: List<Text> = [
  "hours,Mill Road,#14,09:00-17:00,closed",
  "due,Mill Road,C2,#14,#16",
  "due,Mill Road,C3,#14,#16",
]

const choose_central = "n\x1b[B\r"

fn list_checkouts(c1_and_c2: Int) {
  write("checkouts.csv", [
    "id,branch,due",
    "C1,Eastside,#{c1_and_c2}",
    "C2,Mill Road,#{c1_and_c2}",
    "C3,Mill Road,#14",
  ])
}

// Closes Eastside on the 13th and 14th, and Mill Road on the 14th. Ends on Eastside's 14th.
fn close_both() -> Desk {
  run_as_written()
  write("hours.csv", hours_rows)
  write("vans.csv", ["id,branch,date,returns"])
  list_checkouts(14)
  list_pickups(["P1,Eastside,#11,,#13,3"])
  var desk = Desk.new()
  expect desk.press(" {right}c{down}c{up}")[0].ends_with(" 7 changes to export")
  desk
}

fn exported(number: Int) -> List<Text> { lines_of("exports/changes-000{number}.csv") }

// Returns how many changes each branch has, and checks that a restart would show the same.
fn pending(desk: Desk) -> List<Int> {
  expect Desk.new().state.branches.map(branch => branch.changes)
    == desk.state.branches.map(branch => branch.changes)
  desk.state.branches.map(branch => branch.changes.size)
}

test "the export dialog counts every change, and those of the cursor's branch" {
  var desk = close_both()
  screen = desk.press("e").join(" ")
  expect screen.contains("Export 7 changes?")
  expect screen.contains("b exports only Eastside: 4 changes.")
}

test "b exports one branch and stops undo, and leaves the others for the next export" {
  var desk = close_both()
  expect desk.press("eb").has("Exported to exports/changes-0001.csv")
  expect exported(1) == header + eastside_rows
  expect desk.press("u").has("There's nothing to undo.") and pending(desk) == [0, 0, 3]

  if each(true, false) { desk = Desk.new() }
  _ = desk.press("ey")
  expect exported(2) == header + mill_road_rows and pending(desk) == [0, 0, 0]
}

test "another branch's closure can still be spread" {
  var desk = close_both()
  _ = desk.press("eb{down}+")
  expect pending(desk) == [0, 0, 3] and desk.state.current().dates.dues == [jan(19), jan(16)]
}

test "removing another branch's closure restores its dates" {
  var desk = close_both()
  _ = desk.press("eb{down}x")
  expect pending(desk) == [0, 0, 0]
}

test "removing the exported branch's closure only changes its hours" {
  var desk = close_both()
  _ = desk.press("ebx")
  expect pending(desk) == [0, 2, 3]
  expect desk.state.current().changes.all(change => change is :hours(_))
}

test "b only warns at a branch that has no changes" {
  var desk = close_both()
  expect desk.press("{up}eb").has("Central has nothing to export.")
  expect not io.exists("county/exports") and pending(desk) == [0, 4, 3]
  _ = desk.press("u")
  expect pending(desk) == [0, 4, 0]
}

test "b goes by the grid's cursor, and not by the selection or the list" {
  var desk = close_both()
  _ = desk.press(each("{down} {up}", "l{down.repeat(6)}") + "eb")
  expect exported(1) == header + eastside_rows
}

test "a transfer is exported with the branch that sends it" {
  var desk = close_both()
  expect desk.press("{choose_central}{up}eb").has("Central has nothing to export.")
  expect pending(desk) == [0, 5, 3]

  expect desk.press("{down}{down}eb{up}{up}").has("Hosting: 1 book to receive")
  expect exported(1) == header + mill_road_rows and pending(desk) == [0, 5, 0]

  _ = desk.press("{down}eb")
  expect exported(2) == [
    "kind,branch,id,was,now,to",
    "hours,Eastside,#13,09:00-17:00,closed,",
    "hours,Eastside,#14,09:00-17:00,closed,",
    "transfer,Eastside,P1,#11,#13,Central",
    "pickup,Eastside,P1,#13,#15,",
    "due,Eastside,C1,#14,#15,",
  ]
  expect pending(desk) == [0, 0, 0] and desk.books() == ["P1 at Central until 15"]
}

test "b only corrects its own branch's disputed dates" {
  var desk = close_both()
  _ = desk.press("ey")
  list_checkouts(12)
  desk = Desk.new()
  expect desk.press("").any(line => line.starts_with("The lists bring 2 exported dates forward"))
  _ = desk.press("eb")
  expect exported(2) == header + ["due,Eastside,C1,#12,#15"]

  desk = Desk.new()
  expect desk.press("").any(line => line.starts_with("The lists bring 1 exported date forward"))
  _ = desk.press("ey")
  expect exported(3) == header + ["due,Mill Road,C2,#12,#16"]
}

test "if b can't write its file, it says so and changes nothing" {
  var desk = close_both()
  Fs.free_bytes = 0
  expect desk.press("eb").any(line => line.starts_with("Can't export"))
  expect pending(desk) == [0, 4, 3] and desk.state.last_export == 0
  expect desk.press("u")[0].ends_with(" 4 changes to export")
}

test "? explains b" {
  var desk = close_both()
  expect desk.press("?").has("e export the changes: y for all, or b for just the cursor's branch")
}
