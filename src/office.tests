// The helpers for tests that go through the files and the screen: two counties to start from, ways
// to change and read their files, and a keyboard and screen to try them with.
import io
import system { FakeDisk }
import extra/term_ui as ui
import extra/tui { Frame }
import ./app { App }
import ./fixtures { jan }
import ./folder
import ./view

pub const hours_rows: List<Text> = [
  "branch,mon,tue,wed,thu,fri,sat,sun",
  "Central,9-17,9-17,9-17,9-17,9-17,9-17,9-17",
  "Eastside,9-17,9-17,9-17,9-17,9-17,9-17,closed",
  "Mill Road,closed,9-17,closed,9-17,closed,9-17,closed",
]

// What follows the name in the row of a branch that has left.
pub const all_closed = ",closed".repeat(7)

const checkouts_header = "id,branch,due"
const vans_header = "id,branch,date,returns"
const pickups_header = "id,branch,ready,van,deadline,open_days"

// A disk whose folder county/ has those three branches, for a test that lists its own records.
pub fn bare_county() -> FakeDisk {
  disk_with(hours_rows.join("\n"), checkouts_header, vans_header, pickups_header)
}

pub const hours_csv = """
  branch,mon,tue,wed,thu,fri,sat,sun
  Eastside,9-17,9-17,9-17,9-17,9-17,9-17,closed
  Mill Road,closed,10-18,10-18,10-18,10-18,9:30-13,closed

  """

pub const checkouts_csv = """
  id,branch,due
  C1,Eastside,2027-01-09
  C2,Eastside,2027-01-11
  C3,Eastside,2027-01-13
  C4,Eastside,2027-01-16
  C5,Eastside,2027-01-18
  C6,Mill Road,2027-01-12

  """

pub const vans_csv = """
  id,branch,date,returns
  V1,Eastside,2027-01-13,2
  V1,Mill Road,2027-01-13,1
  V2,Eastside,2027-01-20,2

  """

pub const pickups_csv = """
  id,branch,ready,van,deadline,open_days
  P1,Eastside,2027-01-07,,2027-01-13,6
  P2,Eastside,,V1,2027-01-19,6

  """

// A disk whose folder county/ has those four files: two branches, with records of every kind.
pub fn stocked_county() -> FakeDisk { disk_with(hours_csv, checkouts_csv, vans_csv, pickups_csv) }

fn disk_with(hours: Str, checkouts: Str, vans: Str, pickups: Str) -> FakeDisk {
  var disk = FakeDisk.new()
  disk.write_file("county/hours.csv", hours)
  disk.write_file("county/checkouts.csv", checkouts)
  disk.write_file("county/vans.csv", vans)
  disk.write_file("county/pickups.csv", pickups)
  disk
}

fn in_county(name: Str) -> Path {
  top: Path = "county"
  top.inside(name) else panic("{name} is outside the folder")
}

// Writes a file of the county's, just as it's given.
fn put(name: Str, contents: [u8]) {
  run_as_written()
  if name.starts_with("exports/") { io.make_folders("county/exports") }
  io.save(in_county(name), contents)
}

// In the rows that are written and read from here on, #13 stands for 2027-01-13.
pub fn write(name: Str, rows: [Text]) { put(name, rows.join("\n").replace("#", "2027-01-")) }

pub fn lines_of(name: Str) -> List<Text> {
  io.read_text(in_county(name)).lines().map(line => line.replace("2027-01-", "#"))
}

pub fn list_checkouts(rows: [Text]) { write("checkouts.csv", [checkouts_header] + rows) }

pub fn list_vans(rows: [Text]) { write("vans.csv", [vans_header] + rows) }

pub fn list_pickups(rows: [Text]) { write("pickups.csv", [pickups_header] + rows) }

fn export_name(number: Int) -> Text { "exports/changes-{number.zero_pad(4)}.csv" }

// Writes an old export. It only has the column `to` if its rows do.
pub fn write_export(number: Int, rows: [Text]) {
  to = if rows.any(row => row.count(",") == 5) { ",to" } else { "" }
  write(export_name(number), ["kind,branch,id,was,now{to}"] + rows)
}

// The lines of an export, starting with its header.
pub fn exported(number: Int) -> List<Text> { lines_of(export_name(number)) }

// Marks a branch as having left, and takes its rows out of the lists and the exceptions.
pub fn close_for_good(name: Str) {
  others = lines_of("hours.csv").filter(row => not row.starts_with(name))
  write("hours.csv", others + ["{name}{all_closed}"])
  for file in ["checkouts.csv", "vans.csv", "pickups.csv", "exceptions.csv"] {
    if io.exists(in_county(file)) {
      write(file, lines_of(file).filter(row => not row.contains(name)))
    }
  }
}

// Returns why the program wouldn't start, or "none".
pub fn complaint() -> Text {
  run_as_written()
  _ = folder.load("county") catch e { return e.message }
  "none"
}

// The same, once this file is in the folder.
pub fn complaint_with(name: Str, contents: [u8]) -> Text {
  put(name, contents)
  complaint()
}

pub const up = "\x1b[A"
pub const down = "\x1b[B"
pub const left = "\x1b[D"
pub const right = "\x1b[C"
pub const page_up = "\x1b[5~"
pub const page_down = "\x1b[6~"
pub const escape = "\x1b"

// These choose a host for Eastside, starting from "No host".
pub const choose_central = "n{down}\r"
pub const choose_mill_road = "n{down}{down}\r"

// The keys that close this many days from the cursor's, and end on the last.
pub fn close_days(count: Int) -> Text { " {right.repeat(count - 1)}c" }

pub type Desk { pub state: App, pub session: ui.Session }

// Starts the program on this day of January, and moves to Eastside unless it has left.
pub fn Desk.new(today: Int = 13, size: (Int, Int) = (80, 24)) -> Desk {
  run_as_written()
  var state = App.new(folder.load("county"), jan(today))
  if row_of(state, "Eastside") is some(row) { state.move(rows: row) }
  Desk { state, session: ui.Session.new(size) }
}

fn row_of(state: App, name: Str) -> Size? {
  state.branches.find_where(branch => branch.name == name)
}

// Puts the cursor on a branch and a day of January.
pub fn Desk.go_to(edit self, name: Str, day: Int) {
  row = row_of(@state, name) else panic("there's no {name}")
  @state.move(rows: row - @state.cursor.row, columns: jan(day) - @state.cursor.day)
}

// Types the keys, and returns the screen as it's drawn.
pub fn Desk.draw(edit self, keys: Str) -> Frame {
  @session.send_keys(keys, uses_alt: false)
  @session.render((edit provider) => with ui.View = edit provider {
    view.show(edit @state, "county")
  })
}

// Types the keys, and returns the lines on the screen, with single spaces.
pub fn Desk.press(edit self, keys: Str) -> List<Text> {
  @draw(keys).text().lines().map(line => line.words().list().join(" "))
}

// Starts on Monday the 11th with no exceptions, and returns the exact lines after these keys.
pub fn screen_after(keys: Str, size: (Int, Int) = (80, 24)) -> List<Text> {
  io.remove("county/exceptions.csv")
  var desk = Desk.new(11, size)
  desk.draw(keys).text().lines().map(line => line.trim_end())
}

// Returns where each reserved book ends up, the day it's sent if it's still to go, and its
// deadline.
pub fn Desk.books(self) -> List<Text> {
  @state.branches.flat_map(branch => List.filled_by(branch.lists.pickups.size, at => {
    place = if branch.dates.places[at] is :sent(transfer) {
      "to {transfer.to} on {transfer.now - jan(0)}"
    } else {
      "at {branch.name}"
    }

    "{branch.lists.pickups[at].id} {place} until {branch.dates.deadlines[at] - jan(0)}"
  }))
}
