// A county of three branches, and a keyboard and screen to try it with.
import io
import extra/term_ui as ui
import extra/tui { Frame }
import ./app { App }
import ./fixtures { jan }
import ./folder
import ./view

pub const hours_rows: List<Text> = [
  "branch,mon,tue,wed,thu,fri,sat,sun",
  "Central,9-17,9-17,9-17,9-17,9-17,9-17,9-17",
  "Eastside,9-17,9-17,9-17,9-17,9-17,9-17,closed",
  "Mill Road,closed,9-17,closed,9-17,closed,9-17,closed",
]

pub const up = "\x1b[A"
pub const down = "\x1b[B"
pub const left = "\x1b[D"
pub const right = "\x1b[C"
pub const escape = "\x1b"

// These choose a host for Eastside, starting from "No host".
pub const choose_central = "n{down}\r"
pub const choose_mill_road = "n{down}{down}\r"

// The keys that close this many days from the cursor's, and end on the last.
pub fn close_days(count: Int) -> Text { " {right.repeat(count - 1)}c" }

fn in_county(name: Str) -> Path {
  top: Path = "county"
  top.inside(name) else panic("{name} is outside the folder")
}

// In all of these files, #13 stands for 2027-01-13.
pub fn write(name: Str, rows: [Text]) {
  io.save(in_county(name), rows.join("\n").replace("#", "2027-01-"))
}

pub fn lines_of(name: Str) -> List<Text> {
  io.read_text(in_county(name)).lines().map(line => line.replace("2027-01-", "#"))
}

pub fn list_pickups(rows: [Text]) {
  write("pickups.csv", ["id,branch,ready,van,deadline,open_days"] + rows)
}

// Gives the county its three branches, and lists that have just their headers.
pub fn clear_lists() {
  write("hours.csv", hours_rows)
  write("checkouts.csv", ["id,branch,due"])
  write("vans.csv", ["id,branch,date,returns"])
  list_pickups([])
}

pub type Desk { pub state: App, pub session: ui.Session }

// Starts the program on this day of January, and moves to Eastside unless it has left.
pub fn Desk.new(today: Int = 13, size: (Int, Int) = (80, 24)) -> Desk {
  run_as_written()
  var state = App.new(folder.load("county"), jan(today))
  if row_of(state, "Eastside") is some(row) { state.move(rows: row) }
  Desk { state, session: ui.Session.new(size) }
}

fn row_of(state: App, name: Str) -> Size? {
  state.branches.find_where(branch => branch.name == name)
}

// Puts the cursor on a branch and a day of January.
pub fn Desk.go_to(edit self, name: Str, day: Int) {
  row = row_of(@state, name) else panic("there's no {name}")
  @state.move(rows: row - @state.cursor.row, columns: jan(day) - @state.cursor.day)
}

// Types the keys, and returns the screen as it's drawn.
pub fn Desk.draw(edit self, keys: Str) -> Frame {
  @session.send_keys(keys, uses_alt: false)
  @session.render((edit provider) => with ui.View = edit provider {
    view.show(edit @state, "county")
  })
}

// Types the keys, and returns the lines on the screen, with single spaces.
pub fn Desk.press(edit self, keys: Str) -> List<Text> {
  @draw(keys).text().lines().map(line => line.words().list().join(" "))
}

// Starts on Monday the 11th with no exceptions, and returns the exact lines after these keys.
pub fn screen_after(keys: Str, size: (Int, Int) = (80, 24)) -> List<Text> {
  io.remove("county/exceptions.csv")
  var desk = Desk.new(11, size)
  desk.draw(keys).text().lines().map(line => line.trim_end())
}

// Returns where each reserved book ends up, the day it's sent if it's still to go, and its
// deadline.
pub fn Desk.books(self) -> List<Text> {
  @state.branches.flat_map(branch => List.filled_by(branch.lists.pickups.size, at => {
    place = if branch.dates.places[at] is :sent(transfer) {
      "to {transfer.to} on {transfer.now - jan(0)}"
    } else {
      "at {branch.name}"
    }

    "{branch.lists.pickups[at].id} {place} until {branch.dates.deadlines[at] - jan(0)}"
  }))
}
