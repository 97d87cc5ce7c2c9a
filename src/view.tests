// A Session runs the view with no terminal.
import io
import ./fixtures { jan }
import ./folder
import ./office {
  Desk, close_days, down, escape, left, list_checkouts, list_pickups, list_vans, right,
  screen_after, up,
}
import ./pile

with Fs, Disk, FileInfo, FileControl = office.stocked_county()

test "the grid has a row for each branch and a column for each day" {
  expect screen_after("", (60, 24))[1..5] == [
    "Jan 2027   Mon   Tue   Wed   Thu   Fri   Sat   Sun   Mon",
    "           11    12    13    14    15    16    17    18",
    "Eastside  9-17  9-17  9-17  9-17  9-17  9-17    ·   9-17",
    "Mill Road   ·   10-18 10-18 10-18 10-18 9-13*   ·     ·",
  ]
}

test "the cursor moves by days and weeks, and stops at the last branch" {
  expect screen_after(up + left).has("Eastside, Sun 10 Jan 2027: closed")
  expect screen_after(down + down + "]" + left + left)
    .has("Mill Road, Sat 16 Jan 2027: 09:30-13:00")
}

test "the grid scrolls to keep the cursor in sight" {
  var desk = Desk.new(11, (40, 9))
  expect ui.highlighted_text(desk.draw("]]]" + down + right)).trim() == "10-18"
  expect desk.draw("").text().contains("1 Feb") and desk.draw("").text().contains("2 of 2")
}

test "a selected range is closed, and x opens it again" {
  expect screen_after(close_days(6), (60, 24))[3]
    == "Eastside  shut  shut  shut  shut  shut  shut    ·   9-17"
  expect screen_after(close_days(6) + "x")[3] == screen_after("")[3]
  expect screen_after("x").has("There's no exception here to remove.")
}

test "hours are layered over a closure, and come off first" {
  layered = close_days(6) + "h10-14\r"
  expect screen_after(layered).has("Eastside, Sat 16 Jan 2027: 10:00-14:00 (usually 09:00-17:00)")
  expect screen_after(layered)
    .has("Exception: 10:00-14:00 Sat 16 Jan, over closed Mon 11 Jan to Sat 16 Jan")
  expect screen_after(layered + "x") == screen_after(close_days(6))
}

test "hours that make no sense can be corrected or abandoned" {
  expect screen_after("h9-5\r").has("Type 24-hour times such as 9:30-17, or closed.")
  expect screen_after("h9-5\r\x7f15\r").has("Exception: 09:00-15:00 Mon 11 Jan")
  expect screen_after("h9-5" + escape) == screen_after("")
}

test "a holiday closes every branch, and is undone in one step" {
  expect screen_after(right + "a").has("Selected 2 branches, Tue 12 Jan")
  expect screen_after(" ]a").has("Selected 2 branches, Mon 11 Jan to Mon 18 Jan")
  expect screen_after(right + "ac").count(line => line.contains("shut")) == 2
  expect screen_after(right + "ac" + each("u", "ax")) == screen_after(right)
  expect screen_after("u").has("There's nothing to undo.")
}

test "a closure shows how much it moves" {
  expect screen_after(close_days(6))
    .has("Moving at this branch: 3 due dates, 2 pickup deadlines, 1 van run")
  expect screen_after(close_days(6))[0].ends_with("12 changes to export")
}

test "the chart shows the pile on reopening day, and the van's double load after it" {
  expect screen_after(close_days(6), (60, 24))[10..14] == [
    "Reopens Mon 18 Jan, returns not spread    ▒due   ░van █moved",
    "Mon 18 Jan      4  ▒▒▒▒▒███████████████      1      0      3",
    "Tue 19 Jan      0                            0      0      0",
    "Wed 20 Jan      4  ░░░░░░░░░░░░░░░░░░░░      0      4      0",
  ]
  expect screen_after("").any(line => line.starts_with("Expected returns"))
}

test "+ spreads the returns, and - gathers them again" {
  expect screen_after(close_days(6) + "+", (72, 24))[10..14] == [
    "Reopens Mon 18 Jan, returns spread over 2 open days   ▒due   ░van █moved",
    "Mon 18 Jan      2  ▒▒▒▒▒▒▒▒████████                      1      0      1",
    "Tue 19 Jan      2  ████████████████                      0      0      2",
    "Wed 20 Jan      4  ░░░░░░░░░░░░░░░░░░░░░░░░░░░░░░░░      0      4      0",
  ]
  expect screen_after(close_days(6) + each("+-", "-", "+u")) == screen_after(close_days(6))
  expect screen_after(close_days(6) + "++x") == screen_after(close_days(6) + "u")
  expect screen_after("+").any(line => line.starts_with("Move to a closure"))
}

test "a closure takes its spread with it, even from a reopening that it shared" {
  Fs.write_file("county/checkouts.csv", office.checkouts_csv + "C7,Eastside,2027-01-18")
  holiday = "]c["
  expect screen_after(holiday + close_days(6) + "++xl") == screen_after(holiday + "l")
  expect screen_after(close_days(6) + right + right + "c" + left + left + "++xl")
    == screen_after(holiday + "l")
}

// Starts on Monday 4 January, when six books are due, and restarts at each |. Returns how many are
// then due on each day from the 5th to the 8th.
fn six_books_after(keys: Str) -> List<Int> {
  rows = List.filled_by(6, at => "C{at},Eastside,2027-01-04\n")
  Fs.write_file("county/checkouts.csv", "id,branch,due\n" + rows.join(""))
  io.remove("county/exceptions.csv")
  var desk = Desk.new(4)
  for run in keys.split('|') {
    desk.state = App.new(folder.load("county"), desk.state.cursor.day)
    _ = desk.press(run)
  }

  List.filled_by(4, at => desk.state.current().dates.dues.count(due => due == jan(5 + at)))
}

test "a closure leaves no trace in a spread that was changed while it was there" {
  (before, between, dues) = each(
    ("++", "-+", [2, 2, 2, 0]),
    ("++", "-", [3, 3, 0, 0]),
    ("", "++", [2, 2, 2, 0]),
    ("+", "{right}-{left}-", [6, 0, 0, 0]),   // With the second closure, the last - does nothing.
    ("++", "{right}--{left}", [2, 2, 2, 0]),  // The 6th only reopens because of the second closure.
  )
  expect six_books_after("c{before}{right}{between}") == dues
  expect six_books_after("c{before}{right}c{between}{each("", "|")}x") == dues
}

test "a + that did nothing counts once the hours that were in its way are removed" {
  expect six_books_after("ch9-12\r+{each("", "|")}x") == [3, 3, 0, 0]
}

test "- narrows a shared reopening, whichever closure was widened" {
  expect six_books_after("c++{right}c") == [0, 2, 2, 2]
  expect six_books_after("c++{right}c{each("", left, right)}-{each("", "|")}") == [0, 3, 3, 0]
}

test "a + or - that does nothing isn't a step to undo" {
  expect screen_after(each("c-u", "c]+[u")) == screen_after("")
}

test "l lists every change at every branch" {
  rows = screen_after(right + "a" + right + "cl")[2..14].map(line => line.words().list().join(" "))
  expect rows == [
    "Eastside Hours Tue 12 Jan 2027 09:00-17:00 closed",
    "Eastside Hours Wed 13 Jan 2027 09:00-17:00 closed",
    "Eastside Van load V1 Wed 13 Jan 2027 Wed 20 Jan 2027",
    "Eastside Pickup P1 Wed 13 Jan 2027 Fri 15 Jan 2027",
    "Eastside Pickup P2 Tue 19 Jan 2027 Tue 26 Jan 2027",
    "Eastside Due date C3 Wed 13 Jan 2027 Thu 14 Jan 2027",
    "Mill Road Hours Tue 12 Jan 2027 10:00-18:00 closed",
    "Mill Road Hours Wed 13 Jan 2027 10:00-18:00 closed",
    "Mill Road Extra van V1 Wed 13 Jan 2027 Thu 14 Jan 2027",
    "Mill Road Due date C6 Tue 12 Jan 2027 Thu 14 Jan 2027",
    "",
    "",
  ]
  expect screen_after("l").has("Nothing has changed.")
  expect screen_after("l" + escape) == screen_after("")
}

test "a long list scrolls to its last change" {
  expect not screen_after(close_days(6) + "l", (80, 9)).any(line => line.contains("C4"))
  expect screen_after(close_days(6) + "l" + down.repeat(11), (80, 9))
    .any(line => line.contains("C4"))
}

test "an export has the changes in the list, and leaves none" {
  screen = screen_after(right + right + "acey")
  expect screen.has("Exported to exports/changes-0001.csv")
  expect screen[0].ends_with(" 0 changes to export")
  expect io.read_text("county/exports/changes-0001.csv").lines() == [
    "kind,branch,id,was,now",
    "hours,Eastside,2027-01-13,09:00-17:00,closed",
    "van,Eastside,V1,2027-01-13,2027-01-20",
    "pickup,Eastside,P1,2027-01-13,2027-01-14",
    "pickup,Eastside,P2,2027-01-19,2027-01-26",
    "due,Eastside,C3,2027-01-13,2027-01-14",
    "hours,Mill Road,2027-01-13,10:00-18:00,closed",
    "extra_van,Mill Road,V1,2027-01-13,2027-01-14",
  ]
}

test "after an export, removing the closure only changes the hours" {
  var desk = Desk.new(11)
  expect desk.draw("ceyu").text().contains("There's nothing to undo.")
  _ = desk.press("xey")
  expect io.read_text("county/exports/changes-0002.csv").lines()[1..]
    == ["hours,Eastside,2027-01-11,closed,09:00-17:00"]
  expect desk.state.current().dates.dues[1] == jan(12)
}

test "nothing is exported without a change and a yes" {
  expect screen_after("e").has("There's nothing to export.")
  expect screen_after("ce" + each("n", escape)) == screen_after("c")
  expect not io.exists("county/exports")
}

test "an export that fails leaves the changes pending, and never replaces a file" {
  var desk = Desk.new(11)
  Fs.write_file("county/exports/changes-0001.csv", "theirs")
  expect desk.draw("cey").text().contains("Can't export")
  expect desk.state.change_count() == 3
  expect io.read_text("county/exports/changes-0001.csv") == "theirs"
}

test "an edit that would push a date past the year 9999 is refused" {
  Fs.write_file("county/checkouts.csv", "id,branch,due\nC1,Mill Road,9999-12-31")
  var desk = Desk.new(11)
  desk.state.move(columns: days.latest)
  expect desk.draw("ac").text().contains("C1 would need an open day after 9999-12-31")
  expect desk.state.branches.all(branch => branch.calendar.exceptions.is_empty())
}

test "? explains the keys" {
  expect screen_after("?").has("  u       undo, as far back as the last export")
  expect screen_after("?" + each("?", escape)) == screen_after("")
}

test "new hours warn if they'd open a day off" {
  expect screen_after(" ]h").any(line => line.contains("This includes closed days"))
  expect not screen_after("h").any(line => line.contains("This includes closed days"))
}

test "it says so if a spread has nothing to move" {
  expect screen_after("cey+").any(line => line.starts_with("No due dates are left to spread"))
}

test "no keys make the screen panic" (choices: List<u8>, columns: u8, rows: u8) {
  var desk = Desk.new(11, (Int(columns), Int(rows)))
  _ = desk.press("")
  for choice in choices.first_items(40) {
    events = desk.session.active_events()
    desk.session.send_event(events[choice % events.size])
    _ = desk.press("")
  }
}

test "a screen of any size can be drawn" (columns: u8, rows: u8) {
  _ = screen_after("]", (Int(columns), Int(rows)))
}

test "a newer list with an earlier date doesn't take back the one that was exported" {
  var desk = Desk.new(11)
  _ = desk.press(close_days(6) + "eyx")  // C2 and C3 are exported as due on the 18th.
  newer = "id,branch,due\nC2,Eastside,2027-01-12\nC3,Eastside,2027-01-13"
  Fs.write_file("county/checkouts.csv", newer)
  desk.state = App.new(folder.load("county"), jan(12))
  first_screen = desk.press("").join(" ")
  _ = desk.press("c")
  expect desk.state.current().dates.dues == [jan(18), jan(18)]
  expect first_screen.contains(
    "The lists bring 1 exported date forward, starting with C2 at Eastside. "
      + "The next export corrects it."
  )
}

fn write_lists(c1: Int = 13, c2: Int = 14, p1: Int = 13) {
  list_checkouts(["C1,Eastside,#{c1}", "C2,Eastside,#{c2}"])
  list_vans([])
  list_pickups(["P1,Eastside,#11,,#{p1},3"])
}

// Closes the 13th to the 16th and exports, which moves C1, C2 and P1 to the 18th.
fn Desk.after_export() -> Desk {
  write_lists()
  var desk = Desk.new(11)
  _ = desk.press("{right.repeat(2)}{close_days(4)}ey")
  desk
}

// Starts again on the 13th. Returns the warning, if there is one.
fn Desk.restart(edit self) -> Text? {
  @state = App.new(folder.load("county"), jan(13))
  screen = @press("").join(" ")
  some(:warning(text)) = @state.notice else return none
  expect screen.contains(text)
  text
}

// Returns the rows that l shows, and checks that the title counts them.
fn Desk.listed_changes(edit self) -> List<Text> {
  lines = @press("l")
  _ = @press("l")
  rows = lines.filter_map(line => line.strip_prefix("Eastside ").map(row => "{row}"))
  expect lines[0].ends_with(" {rows.size.with_noun("change", "changes")} to export")
  rows
}

test "exported dates that a newer list has earlier are exported again, once" {
  var desk = Desk.after_export()
  write_lists(c1: 15, c2: 16, p1: 14)
  warning = desk.restart()
  expect desk.listed_changes() == [
    "Pickup P1 Thu 14 Jan 2027 Mon 18 Jan 2027",
    "Due date C1 Fri 15 Jan 2027 Mon 18 Jan 2027",
    "Due date C2 Sat 16 Jan 2027 Mon 18 Jan 2027",
  ]
  expect warning
    == "The lists bring 3 exported dates forward, starting with C1 at Eastside. "
      + "The next export corrects them."

  _ = desk.press("ey")
  expect io.read_text("county/exports/changes-0002.csv").lines()[1..] == [
    "pickup,Eastside,P1,2027-01-14,2027-01-18",
    "due,Eastside,C1,2027-01-15,2027-01-18",
    "due,Eastside,C2,2027-01-16,2027-01-18",
  ]
  expect desk.listed_changes().is_empty()
  expect desk.restart() is none and desk.listed_changes().is_empty()
}

test "a disputed date's change starts from the list, and ends where the preview puts it" {
  var desk = Desk.after_export()
  write_lists(c1: 12)
  _ = desk.restart()
  correction = "Due date C1 Tue 12 Jan 2027 Mon 18 Jan 2027"
  expect desk.listed_changes() == [correction]

  _ = desk.press(right.repeat(5) + "c")
  expect desk.listed_changes() == [
    "Hours Mon 18 Jan 2027 09:00-17:00 closed",
    "Pickup P1 Mon 18 Jan 2027 Tue 19 Jan 2027",
    "Due date C1 Tue 12 Jan 2027 Tue 19 Jan 2027",
    "Due date C2 Mon 18 Jan 2027 Tue 19 Jan 2027",
  ]

  _ = desk.press("u")
  expect desk.listed_changes() == [correction]
}

test "a disputed date isn't spread, and is still corrected once its closure is removed" {
  var desk = Desk.after_export()
  write_lists(c1: 15)
  _ = desk.restart()
  correction = "Due date C1 Fri 15 Jan 2027 Mon 18 Jan 2027"
  _ = desk.press("++")
  expect desk.listed_changes() == [correction]
  expect desk.state.current().piles == Map.of_pairs([(jan(18), pile.Pile { due: 2 })])

  _ = desk.press("x")
  reopened = ["Wed 13", "Thu 14", "Fri 15", "Sat 16"]
  expect desk.listed_changes()
    == reopened.map(day => "Hours {day} Jan 2027 closed 09:00-17:00") + [correction]
}

test "a listed date that any export starts from isn't disputed, and another is counted once" {
  var desk = Desk.after_export()
  _ = desk.press("{right.repeat(2)}cey")  // This closes the 18th.
  write_lists(c1: each(13, 18, 19, 25))
  expect desk.restart() is none and desk.listed_changes().is_empty()

  write_lists(c1: 15)
  expect desk.restart() is some(warning) and warning.starts_with("The lists bring 1 exported date ")
  expect desk.listed_changes() == ["Due date C1 Fri 15 Jan 2027 Tue 19 Jan 2027"]
}
