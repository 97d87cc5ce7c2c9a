// Newer lists that have a due date or a deadline earlier than it was exported.
import ./fixtures { jan }
import ./office { Desk, close_days, exported, list_checkouts, list_pickups, right, write_export }
import ./pile

with Fs, Disk, FileInfo, FileControl = office.bare_county()

fn list_dates(c1: Int = 13, c2: Int = 14, p1: Int = 13) {
  list_checkouts(["C1,Eastside,#{c1}", "C2,Eastside,#{c2}"])
  list_pickups(["P1,Eastside,#11,,#{p1},3"])
}

// Closes the 13th to the 16th and exports, which moves C1, C2 and P1 to the 18th.
fn Desk.after_export() -> Desk {
  list_dates()
  var desk = Desk.new(11)
  _ = desk.press("{right.repeat(2)}{close_days(4)}ey")
  desk
}

// Starts again on the 13th. Returns the warning, if there is one.
fn Desk.restart(edit self) -> Text? {
  self = Desk.new()
  screen = @press("").join(" ")
  some(:warning(text)) = @state.notice else return none
  expect screen.contains(text)
  text
}

// Returns the rows that l shows, and checks that the title counts them.
fn Desk.listed_changes(edit self) -> List<Text> {
  lines = @press("l")
  _ = @press("l")
  rows = lines.filter_map(line => line.strip_prefix("Eastside ").map(row => "{row}"))
  expect lines[0].ends_with(" {rows.size.with_noun("change", "changes")} to export")
  rows
}

test "a newer list with an earlier date doesn't take back the one that was exported" {
  list_checkouts(["C2,Eastside,#11", "C3,Eastside,#13"])
  var desk = Desk.new(11)
  _ = desk.press(close_days(6) + "eyx")  // C2 and C3 are exported as due on the 18th.
  list_checkouts(["C2,Eastside,#12", "C3,Eastside,#13"])
  desk = Desk.new(12)
  first_screen = desk.press("").join(" ")
  _ = desk.press("c")
  expect desk.state.current().dates.dues == [jan(18), jan(18)]
  expect first_screen.contains(
    "The lists bring 1 exported date forward, starting with C2 at Eastside. "
      + "The next export corrects it."
  )
}

test "exported dates that a newer list has earlier are exported again, once" {
  var desk = Desk.after_export()
  list_dates(c1: 15, c2: 16, p1: 14)
  warning = desk.restart()
  expect desk.listed_changes() == [
    "Pickup P1 Thu 14 Jan 2027 Mon 18 Jan 2027",
    "Due date C1 Fri 15 Jan 2027 Mon 18 Jan 2027",
    "Due date C2 Sat 16 Jan 2027 Mon 18 Jan 2027",
  ]
  expect warning
    == "The lists bring 3 exported dates forward, starting with C1 at Eastside. "
      + "The next export corrects them."

  _ = desk.press("ey")
  expect exported(2)[1..] == [
    "pickup,Eastside,P1,#14,#18",
    "due,Eastside,C1,#15,#18",
    "due,Eastside,C2,#16,#18",
  ]
  expect desk.listed_changes().is_empty()
  expect desk.restart() is none and desk.listed_changes().is_empty()
}

test "a disputed date's change starts from the list, and ends where the preview puts it" {
  var desk = Desk.after_export()
  list_dates(c1: 12)
  _ = desk.restart()
  correction = "Due date C1 Tue 12 Jan 2027 Mon 18 Jan 2027"
  expect desk.listed_changes() == [correction]

  _ = desk.press(right.repeat(5) + "c")
  expect desk.listed_changes() == [
    "Hours Mon 18 Jan 2027 09:00-17:00 closed",
    "Pickup P1 Mon 18 Jan 2027 Tue 19 Jan 2027",
    "Due date C1 Tue 12 Jan 2027 Tue 19 Jan 2027",
    "Due date C2 Mon 18 Jan 2027 Tue 19 Jan 2027",
  ]

  _ = desk.press("u")
  expect desk.listed_changes() == [correction]
}

test "a disputed date isn't spread, and is still corrected once its closure is removed" {
  var desk = Desk.after_export()
  list_dates(c1: 15)
  _ = desk.restart()
  correction = "Due date C1 Fri 15 Jan 2027 Mon 18 Jan 2027"
  _ = desk.press("++")
  expect desk.listed_changes() == [correction]
  expect desk.state.current().piles == Map.of_pairs([(jan(18), pile.Pile { due: 2 })])

  _ = desk.press("x")
  reopened = ["Wed 13", "Thu 14", "Fri 15", "Sat 16"]
  expect desk.listed_changes()
    == reopened.map(day => "Hours {day} Jan 2027 closed 09:00-17:00") + [correction]
}

test "a listed date that any export starts from isn't disputed, and another is counted once" {
  var desk = Desk.after_export()
  _ = desk.press("{right.repeat(2)}cey")  // This closes the 18th.
  list_dates(c1: each(13, 18, 19, 25))
  expect desk.restart() is none and desk.listed_changes().is_empty()

  list_dates(c1: 15)
  expect desk.restart() is some(warning) and warning.starts_with("The lists bring 1 exported date ")
  expect desk.listed_changes() == ["Due date C1 Fri 15 Jan 2027 Tue 19 Jan 2027"]
}

test "only a record's own rows settle its listed date, in one export or several, in any order" {
  list_checkouts(["C2,Eastside,#11", "C3,Eastside,#13"])
  (other, disputed) = each(
    ("due,Eastside,C3,#13,#14", 0),
    ("due,Eastside,C2,#13,#14", 1),
    ("due,Mill Road,C3,#13,#14", 1),
    ("pickup,Eastside,C3,#13,#14", 1),
    ("van,Eastside,C3,#13,#14", 1),
  )
  later = "due,Eastside,C3,#14,#18"
  (first, second) = each((other, later), (later, other))
  are_together = each(true, false)
  write_export(1, if are_together { [first, second] } else { [first] })
  write_export(2, if are_together { [] } else { [second] })

  told = Desk.new().state.current().lists
  expect told.disputed_ids().count(id => id == "C3") == disputed
  expect told.checkouts[1].due == jan(18)
}
