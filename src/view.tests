// A Session runs the view with no terminal.
import extra/tui { Frame }
import ./fixtures { jan }
import ./folder

with Fs, Disk, FileInfo, FileControl = fixtures.county_disk()

const up = "\x1b[A"
const down = "\x1b[B"
const right = "\x1b[C"
const left = "\x1b[D"

// The interface at Eastside on Monday 11 January.
type Desk { state: App, session: ui.Session }

fn Desk.new(size: (Int, Int) = (80, 24)) -> Desk {
  run_as_written()
  Desk { state: App.new(folder.load("county"), jan(11)), session: ui.Session.new(size) }
}

fn Desk.press(edit self, keys: Str) -> Frame {
  @session.send_keys(keys, uses_alt: false)
  @session.render((edit provider) => with ui.View = edit provider { show(edit @state) })
}

// Returns the lines on the screen after these keys are typed.
fn screen_after(keys: Str, size: (Int, Int) = (80, 24)) -> List<Text> {
  var desk = Desk.new(size)
  desk.press(keys).text().lines().map(line => line.trim_end())
}

test "the grid has a row for each branch and a column for each day" {
  expect screen_after("", (60, 24))[1..5] == [
    "Jan 2027   Mon   Tue   Wed   Thu   Fri   Sat   Sun   Mon",
    "           11    12    13    14    15    16    17    18",
    "Eastside  9-17  9-17  9-17  9-17  9-17  9-17    ·   9-17",
    "Mill Road   ·   10-18 10-18 10-18 10-18 9-13*   ·     ·",
  ]
}

test "the cursor moves by days and weeks, and stops at the last branch" {
  expect screen_after(up + left).has("Eastside, Sun 10 Jan 2027: closed")
  expect screen_after(down + down + "]" + left + left)
    .has("Mill Road, Sat 16 Jan 2027: 09:30-13:00")
}

test "the grid scrolls to keep the cursor in sight" {
  var desk = Desk.new((40, 9))
  expect ui.highlighted_text(desk.press("]]]" + down + right)).trim() == "10-18"
  expect desk.press("").text().contains("1 Feb") and desk.press("").text().contains("2 of 2")
}

test "a screen of any size can be drawn" (columns: u8, rows: u8) {
  _ = screen_after("]", (Int(columns), Int(rows)))
}
