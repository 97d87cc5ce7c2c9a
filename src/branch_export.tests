// Exporting one branch at a time, through the files and the screen.
import io
import ./fixtures { jan }
import ./office {
  Desk, choose_central, choose_mill_road, down, exported, lines_of, list_checkouts, list_pickups,
  right, up,
}

with Fs, Disk, FileInfo, FileControl = office.bare_county()

const header: List<Text> = ["kind,branch,id,was,now"]

const eastside_rows: List<Text> = [
  "hours,Eastside,#13,09:00-17:00,closed",
  "hours,Eastside,#14,09:00-17:00,closed",
  "pickup,Eastside,P1,#13,#15",
  "due,Eastside,C1,#14,#15",
]

const mill_road_rows: List<Text> = [
  "hours,Mill Road,#14,09:00-17:00,closed",
  "due,Mill Road,C2,#14,#16",
  "due,Mill Road,C3,#14,#16",
]

fn list_three_books(c1_and_c2: Int) {
  list_checkouts(["C1,Eastside,#{c1_and_c2}", "C2,Mill Road,#{c1_and_c2}", "C3,Mill Road,#14"])
}

// Closes Eastside on the 13th and 14th, and Mill Road on the 14th. Ends on Eastside's 14th.
fn close_both() -> Desk {
  list_three_books(14)
  list_pickups(["P1,Eastside,#11,,#13,3"])
  var desk = Desk.new()
  expect desk.press(" {right}c{down}c{up}")[0].ends_with(" 7 changes to export")
  desk
}

// Returns how many changes each branch has, and checks that a restart would show the same.
fn pending(desk: Desk) -> List<Int> {
  expect Desk.new().state.branches.map(branch => branch.changes)
    == desk.state.branches.map(branch => branch.changes)
  desk.state.branches.map(branch => branch.changes.size)
}

test "the export dialog counts every change, and those of the cursor's branch" {
  var desk = close_both()
  screen = desk.press("e").join(" ")
  expect screen.contains("Export 7 changes?")
  expect screen.contains("b exports only Eastside: 4 changes.")
}

test "b exports one branch and stops undo, and leaves the others for the next export" {
  var desk = close_both()
  expect desk.press("eb").has("Exported to exports/changes-0001.csv")
  expect exported(1) == header + eastside_rows
  expect desk.press("u").has("There's nothing to undo.") and pending(desk) == [0, 0, 3]

  if each(true, false) { desk = Desk.new() }
  _ = desk.press("ey")
  expect exported(2) == header + mill_road_rows and pending(desk) == [0, 0, 0]
}

test "another branch's closure can still be spread" {
  var desk = close_both()
  _ = desk.press("eb{down}+")
  expect pending(desk) == [0, 0, 3] and desk.state.current().dates.dues == [jan(19), jan(16)]
}

test "removing another branch's closure restores its dates" {
  var desk = close_both()
  _ = desk.press("eb{down}x")
  expect pending(desk) == [0, 0, 0]
}

test "removing the exported branch's closure only changes its hours" {
  var desk = close_both()
  _ = desk.press("ebx")
  expect pending(desk) == [0, 2, 3]
  expect desk.state.current().changes.all(change => change is :hours(_))
}

test "b only warns at a branch that has no changes" {
  var desk = close_both()
  expect desk.press("{up}eb").has("Central has nothing to export.")
  expect not io.exists("county/exports") and pending(desk) == [0, 4, 3]
  _ = desk.press("u")
  expect pending(desk) == [0, 4, 0]
}

test "b goes by the grid's cursor, and not by the selection or the list" {
  var desk = close_both()
  _ = desk.press(each("{down} {up}", "l{down.repeat(6)}") + "eb")
  expect exported(1) == header + eastside_rows
}

test "b keeps the selection" {
  list_checkouts(["C1,Eastside,#13"])
  var desk = Desk.new()
  _ = desk.press("c] {right}eb")
  expect exported(1)
    == header + ["hours,Eastside,#13,09:00-17:00,closed", "due,Eastside,C1,#13,#14"]
  expect desk.press("c")[0].ends_with(" 2 changes to export")
  expect lines_of("exceptions.csv").last() == "Eastside,#20,#21,closed,1"
}

test "a transfer is exported with the branch that sends it" {
  var desk = close_both()
  expect desk.press("{choose_central}{up}eb").has("Central has nothing to export.")
  expect pending(desk) == [0, 5, 3]

  expect desk.press("{down}{down}eb{up}{up}").has("Hosting: 1 book to receive")
  expect exported(1) == header + mill_road_rows and pending(desk) == [0, 5, 0]

  _ = desk.press("{down}eb")
  expect exported(2) == [
    "kind,branch,id,was,now,to",
    "hours,Eastside,#13,09:00-17:00,closed,",
    "hours,Eastside,#14,09:00-17:00,closed,",
    "transfer,Eastside,P1,#11,#13,Central",
    "pickup,Eastside,P1,#13,#15,",
    "due,Eastside,C1,#14,#15,",
  ]
  expect pending(desk) == [0, 0, 0] and desk.books() == ["P1 at Central until 15"]
}

test "b only corrects its own branch's disputed dates" {
  var desk = close_both()
  _ = desk.press("ey")
  list_three_books(12)
  desk = Desk.new()
  expect desk.press("").any(line => line.starts_with("The lists bring 2 exported dates forward"))
  _ = desk.press("eb")
  expect exported(2) == header + ["due,Eastside,C1,#12,#15"]

  desk = Desk.new()
  expect desk.press("").any(line => line.starts_with("The lists bring 1 exported date forward"))
  _ = desk.press("ey")
  expect exported(3) == header + ["due,Mill Road,C2,#12,#16"]
}

test "if b can't write its file, it says so and changes nothing" {
  var desk = close_both()
  Fs.free_bytes = 0
  expect desk.press("eb").any(line => line.starts_with("Can't export"))
  expect pending(desk) == [0, 4, 3] and desk.state.last_export == 0
  expect desk.press("u")[0].ends_with(" 4 changes to export")
}

// Presses the keys at a branch and a day of January.
fn Desk.press_at(edit self, name: Str, day: Int, keys: Str) -> Text {
  @go_to(name, day)
  @press(keys).join(" ")
}

const p1_depends_on_central =
  "Nothing was exported, because P1 at Eastside depends on a draft closure at Central. "
    + "Export Central first, remove that closure, or export everything with y."

test "b refuses to make final what a host's draft closure does to a book" {
  var desk = close_both()
  _ = desk.press(choose_central)
  (day, keys, book) = each(
    (15, "c", "P1 to Central on 13 until 16"),
    (15, "cc", "P1 to Central on 13 until 16"),
    (13, "c", "P1 to Central on 14 until 16"),
    (13, " {right}c", "P1 at Eastside until 15"),
  )
  _ = desk.press_at("Central", day, keys)
  if each(true, false) { desk = Desk.new() }
  (branches, files) = (desk.state.branches, Fs.files)
  expect desk.books() == [book]
  expect desk.press_at("Eastside", 13, "eb").contains(p1_depends_on_central)
  expect desk.state.branches == branches and Fs.files == files

  _ = desk.press_at("Central", day, "xx")
  expect desk.press_at("Eastside", 13, "eb").contains("Exported to")
  expect desk.books() == ["P1 at Central until 15"] and pending(desk) == [0, 0, 3]
}

test "a host's exported closure doesn't stop b, and nor does a draft that makes no difference" {
  var desk = close_both()
  _ = desk.press(choose_central)
  _ = desk.press_at("Central", 15, "ceb")
  _ = desk.press_at("Central", each(12, 17), "c")
  before = desk.state.branches[0].changes
  expect desk.press_at("Eastside", 13, "eb").contains("Exported to exports/changes-0002.csv")
  expect desk.books() == ["P1 at Central until 16"]
  expect pending(desk) == [1, 0, 3] and desk.state.branches[0].changes == before
}

// Eastside is hosted by Mill Road, which has no closure, but a draft opening on the 13th and 14th.
fn host_at_mill_road() -> Desk {
  var desk = close_both()
  _ = desk.press("{choose_mill_road}{down}x")
  _ = desk.press_at("Mill Road", 13, " {right}h9-12\r")
  desk
}

test "a host's draft opening doesn't stop b, and the book keeps its days if that's removed" {
  var desk = host_at_mill_road()
  expect desk.press_at("Eastside", 13, "eb").contains("Exported to")
  expect desk.books() == ["P1 at Mill Road until 16"] and pending(desk) == [0, 0, 2]
  _ = desk.press_at("Mill Road", 13, "x")
  expect desk.books() == ["P1 at Mill Road until 19"]
}

test "a closure that only cancels part of a draft opening is a draft too" {
  var desk = host_at_mill_road()
  _ = desk.press_at("Mill Road", 13, "c")
  expect desk.press_at("Eastside", 13, "eb").contains("depends on a draft closure at Mill Road")
}

test "branches that depend on each other's drafts are exported together, with y" {
  _ = close_both()
  list_pickups(["P1,Eastside,#11,,#13,3", "P2,Central,#12,,#14,3"])
  var desk = Desk.new()
  _ = desk.press(choose_central)
  _ = desk.press_at("Central", 14, " {right}cn{down}\r")
  for name in ["Central", "Eastside"] {
    expect desk.press_at(name, 14, "eb").contains("or export everything with y.")
  }

  _ = desk.press("ey")
  expect desk.books() == ["P1 at Central until 17", "P2 at Eastside until 18"]
}
