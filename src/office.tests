// A county of three branches, and a keyboard and screen to try it with.
import io
import extra/term_ui as ui
import ./app { App }
import ./fixtures { jan }
import ./folder
import ./view

pub const hours_rows: List<Text> = [
  "branch,mon,tue,wed,thu,fri,sat,sun",
  "Central,9-17,9-17,9-17,9-17,9-17,9-17,9-17",
  "Eastside,9-17,9-17,9-17,9-17,9-17,9-17,closed",
  "Mill Road,closed,9-17,closed,9-17,closed,9-17,closed",
]

pub const up = "\x1b[A"
pub const down = "\x1b[B"
pub const escape = "\x1b"
pub const left = "\x1b[D"
pub const right = "\x1b[C"

fn in_county(name: Str) -> Path {
  top: Path = "county"
  top.inside(name) else panic("{name} is outside the folder")
}

// In all of these files, #13 stands for 2027-01-13.
pub fn write(name: Str, rows: [Text]) {
  io.save(in_county(name), rows.join("\n").replace("#", "2027-01-"))
}

pub fn lines_of(name: Str) -> List<Text> {
  io.read_text(in_county(name)).lines().map(line => line.replace("2027-01-", "#"))
}

pub fn list_pickups(rows: [Text]) {
  write("pickups.csv", ["id,branch,ready,van,deadline,open_days"] + rows)
}

// Gives the county its three branches, and lists that have just their headers.
pub fn clear_lists() {
  write("hours.csv", hours_rows)
  write("checkouts.csv", ["id,branch,due"])
  write("vans.csv", ["id,branch,date,returns"])
  list_pickups([])
}

pub type Desk { pub state: App, session: ui.Session }

// Starts the program on this day of January, and moves to Eastside.
pub fn Desk.new(today: Int = 13, columns: Int = 80) -> Desk {
  var state = App.new(folder.load("county"), jan(today))
  state.move(rows: 1)
  Desk { state, session: ui.Session.new((columns, 24)) }
}

// Returns the lines on the screen, with single spaces.
pub fn Desk.press(edit self, keys: Str) -> List<Text> {
  @session.send_keys(keys, uses_alt: false)
  frame = @session.render((edit provider) => with ui.View = edit provider {
    view.show(edit @state, "county")
  })

  frame.text().lines().map(line => line.words().list().join(" "))
}

// Returns where each reserved book ends up, the day it's sent if it's still to go, and its
// deadline.
pub fn Desk.books(self) -> List<Text> {
  @state.branches.flat_map(branch => List.filled_by(branch.lists.pickups.size, at => {
    place = if branch.dates.places[at] is :sent(transfer) {
      "to {transfer.to} on {transfer.now - jan(0)}"
    } else {
      "at {branch.name}"
    }

    "{branch.lists.pickups[at].id} {place} until {branch.dates.deadlines[at] - jan(0)}"
  }))
}
