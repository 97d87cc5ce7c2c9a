// What the grid and the chart show, and that no key or size of screen breaks them.
import ./office { Desk, close_days, down, right, screen_after }

with Fs, Disk, FileInfo, FileControl = office.stocked_county()

test "the grid has a row for each branch and a column for each day" {
  expect screen_after("", (60, 24))[1..5] == [
    "Jan 2027   Mon   Tue   Wed   Thu   Fri   Sat   Sun   Mon",
    "           11    12    13    14    15    16    17    18",
    "Eastside  9-17  9-17  9-17  9-17  9-17  9-17    ·   9-17",
    "Mill Road   ·   10-18 10-18 10-18 10-18 9-13*   ·     ·",
  ]
}

test "the grid scrolls to keep the cursor in sight" {
  var desk = Desk.new(11, (40, 9))
  expect ui.highlighted_text(desk.draw("]]]" + down + right)).trim() == "10-18"
  expect desk.draw("").text().contains("1 Feb") and desk.draw("").text().contains("2 of 2")
}

test "a closure shows how much it moves" {
  expect screen_after(close_days(6))
    .has("Moving at this branch: 3 due dates, 2 pickup deadlines, 1 van run")
  expect screen_after(close_days(6))[0].ends_with("12 changes to export")
}

test "the chart shows the pile on reopening day, and the van's double load after it" {
  expect screen_after(close_days(6), (60, 24))[10..14] == [
    "Reopens Mon 18 Jan, returns not spread    ▒due   ░van █moved",
    "Mon 18 Jan      4  ▒▒▒▒▒███████████████      1      0      3",
    "Tue 19 Jan      0                            0      0      0",
    "Wed 20 Jan      4  ░░░░░░░░░░░░░░░░░░░░      0      4      0",
  ]
  expect screen_after("").any(line => line.starts_with("Expected returns"))
}

test "no keys make the screen panic" (choices: List<u8>, columns: u8, rows: u8) {
  var desk = Desk.new(11, (Int(columns), Int(rows)))
  _ = desk.press("")
  for choice in choices.first_items(40) {
    events = desk.session.active_events()
    desk.session.send_event(events[choice % events.size])
    _ = desk.press("")
  }
}

test "a screen of any size can be drawn" (columns: u8, rows: u8) {
  _ = screen_after("]", (Int(columns), Int(rows)))
}
