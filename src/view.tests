// A Session runs the view with no terminal.
import io
import ./fixtures { jan }
import ./folder
import ./office { Desk, close_days, down, escape, left, right, screen_after }

with Fs, Disk, FileInfo, FileControl = office.stocked_county()

test "the grid has a row for each branch and a column for each day" {
  expect screen_after("", (60, 24))[1..5] == [
    "Jan 2027   Mon   Tue   Wed   Thu   Fri   Sat   Sun   Mon",
    "           11    12    13    14    15    16    17    18",
    "Eastside  9-17  9-17  9-17  9-17  9-17  9-17    ·   9-17",
    "Mill Road   ·   10-18 10-18 10-18 10-18 9-13*   ·     ·",
  ]
}

test "the grid scrolls to keep the cursor in sight" {
  var desk = Desk.new(11, (40, 9))
  expect ui.highlighted_text(desk.draw("]]]" + down + right)).trim() == "10-18"
  expect desk.draw("").text().contains("1 Feb") and desk.draw("").text().contains("2 of 2")
}

test "a closure shows how much it moves" {
  expect screen_after(close_days(6))
    .has("Moving at this branch: 3 due dates, 2 pickup deadlines, 1 van run")
  expect screen_after(close_days(6))[0].ends_with("12 changes to export")
}

test "the chart shows the pile on reopening day, and the van's double load after it" {
  expect screen_after(close_days(6), (60, 24))[10..14] == [
    "Reopens Mon 18 Jan, returns not spread    ▒due   ░van █moved",
    "Mon 18 Jan      4  ▒▒▒▒▒███████████████      1      0      3",
    "Tue 19 Jan      0                            0      0      0",
    "Wed 20 Jan      4  ░░░░░░░░░░░░░░░░░░░░      0      4      0",
  ]
  expect screen_after("").any(line => line.starts_with("Expected returns"))
}

test "+ spreads the returns, and - gathers them again" {
  expect screen_after(close_days(6) + "+", (72, 24))[10..14] == [
    "Reopens Mon 18 Jan, returns spread over 2 open days   ▒due   ░van █moved",
    "Mon 18 Jan      2  ▒▒▒▒▒▒▒▒████████                      1      0      1",
    "Tue 19 Jan      2  ████████████████                      0      0      2",
    "Wed 20 Jan      4  ░░░░░░░░░░░░░░░░░░░░░░░░░░░░░░░░      0      4      0",
  ]
  expect screen_after(close_days(6) + each("+-", "-", "+u")) == screen_after(close_days(6))
  expect screen_after(close_days(6) + "++x") == screen_after(close_days(6) + "u")
  expect screen_after("+").any(line => line.starts_with("Move to a closure"))
}

test "a closure takes its spread with it, even from a reopening that it shared" {
  Fs.write_file("county/checkouts.csv", office.checkouts_csv + "C7,Eastside,2027-01-18")
  holiday = "]c["
  expect screen_after(holiday + close_days(6) + "++xl") == screen_after(holiday + "l")
  expect screen_after(close_days(6) + right + right + "c" + left + left + "++xl")
    == screen_after(holiday + "l")
}

// Starts on Monday 4 January, when six books are due, and restarts at each |. Returns how many are
// then due on each day from the 5th to the 8th.
fn six_books_after(keys: Str) -> List<Int> {
  rows = List.filled_by(6, at => "C{at},Eastside,2027-01-04\n")
  Fs.write_file("county/checkouts.csv", "id,branch,due\n" + rows.join(""))
  io.remove("county/exceptions.csv")
  var desk = Desk.new(4)
  for run in keys.split('|') {
    desk.state = App.new(folder.load("county"), desk.state.cursor.day)
    _ = desk.press(run)
  }

  List.filled_by(4, at => desk.state.current().dates.dues.count(due => due == jan(5 + at)))
}

test "a closure leaves no trace in a spread that was changed while it was there" {
  (before, between, dues) = each(
    ("++", "-+", [2, 2, 2, 0]),
    ("++", "-", [3, 3, 0, 0]),
    ("", "++", [2, 2, 2, 0]),
    ("+", "{right}-{left}-", [6, 0, 0, 0]),   // With the second closure, the last - does nothing.
    ("++", "{right}--{left}", [2, 2, 2, 0]),  // The 6th only reopens because of the second closure.
  )
  expect six_books_after("c{before}{right}{between}") == dues
  expect six_books_after("c{before}{right}c{between}{each("", "|")}x") == dues
}

test "a + that did nothing counts once the hours that were in its way are removed" {
  expect six_books_after("ch9-12\r+{each("", "|")}x") == [3, 3, 0, 0]
}

test "- narrows a shared reopening, whichever closure was widened" {
  expect six_books_after("c++{right}c") == [0, 2, 2, 2]
  expect six_books_after("c++{right}c{each("", left, right)}-{each("", "|")}") == [0, 3, 3, 0]
}

test "a + or - that does nothing isn't a step to undo" {
  expect screen_after(each("c-u", "c]+[u")) == screen_after("")
}

test "l lists every change at every branch" {
  rows = screen_after(right + "a" + right + "cl")[2..14].map(line => line.words().list().join(" "))
  expect rows == [
    "Eastside Hours Tue 12 Jan 2027 09:00-17:00 closed",
    "Eastside Hours Wed 13 Jan 2027 09:00-17:00 closed",
    "Eastside Van load V1 Wed 13 Jan 2027 Wed 20 Jan 2027",
    "Eastside Pickup P1 Wed 13 Jan 2027 Fri 15 Jan 2027",
    "Eastside Pickup P2 Tue 19 Jan 2027 Tue 26 Jan 2027",
    "Eastside Due date C3 Wed 13 Jan 2027 Thu 14 Jan 2027",
    "Mill Road Hours Tue 12 Jan 2027 10:00-18:00 closed",
    "Mill Road Hours Wed 13 Jan 2027 10:00-18:00 closed",
    "Mill Road Extra van V1 Wed 13 Jan 2027 Thu 14 Jan 2027",
    "Mill Road Due date C6 Tue 12 Jan 2027 Thu 14 Jan 2027",
    "",
    "",
  ]
  expect screen_after("l").has("Nothing has changed.")
  expect screen_after("l" + escape) == screen_after("")
}

test "a long list scrolls to its last change" {
  expect not screen_after(close_days(6) + "l", (80, 9)).any(line => line.contains("C4"))
  expect screen_after(close_days(6) + "l" + down.repeat(11), (80, 9))
    .any(line => line.contains("C4"))
}

test "an export has the changes in the list, and leaves none" {
  screen = screen_after(right + right + "acey")
  expect screen.has("Exported to exports/changes-0001.csv")
  expect screen[0].ends_with(" 0 changes to export")
  expect io.read_text("county/exports/changes-0001.csv").lines() == [
    "kind,branch,id,was,now",
    "hours,Eastside,2027-01-13,09:00-17:00,closed",
    "van,Eastside,V1,2027-01-13,2027-01-20",
    "pickup,Eastside,P1,2027-01-13,2027-01-14",
    "pickup,Eastside,P2,2027-01-19,2027-01-26",
    "due,Eastside,C3,2027-01-13,2027-01-14",
    "hours,Mill Road,2027-01-13,10:00-18:00,closed",
    "extra_van,Mill Road,V1,2027-01-13,2027-01-14",
  ]
}

test "after an export, removing the closure only changes the hours" {
  var desk = Desk.new(11)
  expect desk.draw("ceyu").text().contains("There's nothing to undo.")
  _ = desk.press("xey")
  expect io.read_text("county/exports/changes-0002.csv").lines()[1..]
    == ["hours,Eastside,2027-01-11,closed,09:00-17:00"]
  expect desk.state.current().dates.dues[1] == jan(12)
}

test "nothing is exported without a change and a yes" {
  expect screen_after("e").has("There's nothing to export.")
  expect screen_after("ce" + each("n", escape)) == screen_after("c")
  expect not io.exists("county/exports")
}

test "an export that fails leaves the changes pending, and never replaces a file" {
  var desk = Desk.new(11)
  Fs.write_file("county/exports/changes-0001.csv", "theirs")
  expect desk.draw("cey").text().contains("Can't export")
  expect desk.state.change_count() == 3
  expect io.read_text("county/exports/changes-0001.csv") == "theirs"
}

test "? explains the keys" {
  expect screen_after("?").has("  u       undo, as far back as the last export")
  expect screen_after("?" + each("?", escape)) == screen_after("")
}

test "it says so if a spread has nothing to move" {
  expect screen_after("cey+").any(line => line.starts_with("No due dates are left to spread"))
}

test "no keys make the screen panic" (choices: List<u8>, columns: u8, rows: u8) {
  var desk = Desk.new(11, (Int(columns), Int(rows)))
  _ = desk.press("")
  for choice in choices.first_items(40) {
    events = desk.session.active_events()
    desk.session.send_event(events[choice % events.size])
    _ = desk.press("")
  }
}

test "a screen of any size can be drawn" (columns: u8, rows: u8) {
  _ = screen_after("]", (Int(columns), Int(rows)))
}
