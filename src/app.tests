// Selecting days, giving them exceptions, and taking those back, through the keys and the screen.
import ./office {
  Desk, close_days, down, escape, exported, left, lines_of, list_checkouts, page_down, page_up,
  right, screen_after, up,
}

with Fs, Disk, FileInfo, FileControl = office.stocked_county()

test "the cursor moves by days and weeks, and stops at the last branch" {
  expect screen_after(up + left).has("Eastside, Sun 10 Jan 2027: closed")
  expect screen_after(down + down + "]" + left + left)
    .has("Mill Road, Sat 16 Jan 2027: 09:30-13:00")
}

test "Page Down and Page Up move by a week" {
  var desk = Desk.new(13)
  expect desk.press(page_down).has("Eastside, Wed 20 Jan 2027: 09:00-17:00")
  expect desk.press(page_up + page_up).has("Eastside, Wed 6 Jan 2027: 09:00-17:00")
}

test "Escape drops the selection, so only the cursor's day closes"
    with Fs, Disk, FileInfo, FileControl = office.bare_county() {
  var desk = Desk.new(13)
  expect desk.press(" {right}{right}{escape}c")[0].ends_with(" 1 change to export")
  expect lines_of("exceptions.csv")[1..] == ["Eastside,#15,#15,closed,1"]
}

test "a selected range is closed, and x opens it again" {
  expect screen_after(close_days(6), (60, 24))[3]
    == "Eastside  shut  shut  shut  shut  shut  shut    ·   9-17"
  expect screen_after(close_days(6) + "x")[3] == screen_after("")[3]
  expect screen_after("x").has("There's no exception here to remove.")
}

test "hours are layered over a closure, and come off first" {
  layered = close_days(6) + "h10-14\r"
  expect screen_after(layered).has("Eastside, Sat 16 Jan 2027: 10:00-14:00 (usually 09:00-17:00)")
  expect screen_after(layered)
    .has("Exception: 10:00-14:00 Sat 16 Jan, over closed Mon 11 Jan to Sat 16 Jan")
  expect screen_after(layered + "x") == screen_after(close_days(6))
}

test "hours that make no sense can be corrected or abandoned" {
  expect screen_after("h9-5\r").has("Type 24-hour times such as 9:30-17, or closed.")
  expect screen_after("h9-5\r\x7f15\r").has("Exception: 09:00-15:00 Mon 11 Jan")
  expect screen_after("h9-5" + escape) == screen_after("")
}

test "new hours warn if they'd open a day off" {
  expect screen_after(" ]h").any(line => line.contains("This includes closed days"))
  expect not screen_after("h").any(line => line.contains("This includes closed days"))
}

test "a holiday closes every branch, and is undone in one step" {
  expect screen_after(right + "a").has("Selected 2 branches, Tue 12 Jan")
  expect screen_after(" ]a").has("Selected 2 branches, Mon 11 Jan to Mon 18 Jan")
  expect screen_after(right + "ac").count(line => line.contains("shut")) == 2
  expect screen_after(right + "ac" + each("u", "ax")) == screen_after(right)
  expect screen_after("u").has("There's nothing to undo.")
}

test "an edit that would push a date past the year 9999 is refused" {
  Fs.write_file("county/checkouts.csv", "id,branch,due\nC1,Mill Road,9999-12-31")
  var desk = Desk.new(11)
  desk.state.move(columns: days.latest)
  expect desk.draw("ac").text().contains("C1 would need an open day after 9999-12-31")
  expect desk.state.branches.all(branch => branch.calendar.exceptions.is_empty())
}

test "a moves the cursor to the first branch, and +, = and n only apply there"
    with Fs, Disk, FileInfo, FileControl = office.bare_county() {
  list_checkouts(["C1,Eastside,#13", "C2,Eastside,#13", "C3,Central,#13", "C4,Central,#13"])
  var desk = Desk.new(13)
  (keys, closures, c3) = each(
    (each("+", "="), ["closed,2", "closed,1", "closed,1"], 15),
    ("n{down}\r", ["closed,1,Eastside", "closed,1,", "closed,1,"], 14),
  )
  _ = desk.press("aca{keys}")
  expect desk.state.current().name == "Central"
  expect lines_of("exceptions.csv")[1..] == [
    "Central,#13,#13,{closures[0]}",
    "Eastside,#13,#13,{closures[1]}",
    "Mill Road,#13,#13,{closures[2]}",
  ]

  _ = desk.press("ey")
  expect exported(1).filter(row => row.starts_with("due")) == [
    "due,Central,C3,#13,#{c3}",
    "due,Central,C4,#13,#14",
    "due,Eastside,C1,#13,#14",
    "due,Eastside,C2,#13,#14",
  ]
}
