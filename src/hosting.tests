// Hosting as the supervisor meets it, through the files and the screen.
import ./office {
  Desk, choose_central, choose_mill_road, close_days, close_for_good, complaint, down, escape,
  exported, hours_rows, lines_of, list_checkouts, list_pickups, list_vans, right, up, write,
  write_export,
}

with Fs, Disk, FileInfo, FileControl = office.bare_county()

const van_rows: List<Text> = ["V1,Eastside,#15,5", "V2,Eastside,#22,5"]

const pickup_rows: List<Text> = [
  "P1,Eastside,#11,,#13,3", "P2,Eastside,,V1,#18,3", "P3,Eastside,#09,,#12,3",
]

fn list_records() {
  list_checkouts(["C1,Eastside,#14"])
  list_vans(van_rows)
  list_pickups(pickup_rows)
}

// Returns the export's rows, and checks that it leaves no changes, even after a restart.
fn Desk.export(edit self) -> List<Text> {
  count = @state.change_count()
  if count == 0 { return [] }
  expect @press("ey")[0].ends_with(" 0 changes to export")
  expect Desk.new().state.branches == @state.branches
  rows = exported(@state.last_export)
  expect rows.size == count + 1
  rows[1..]
}

// Starts the program, and returns the rows that it would export.
fn changes_at_start() -> List<Text> {
  var desk = Desk.new()
  desk.export()
}

// Writes a folder in which Eastside has sent P1 and P2 to Central.
fn write_transfers() {
  list_records()
  write_export(1, [
    "transfer,Eastside,P1,#11,#13,Central",
    "transfer,Eastside,P2,#15,#15,Central",
    "pickup,Eastside,P1,#13,#15,",
  ])
}

test "an exported transfer's book is among its host's, in the order of the list" {
  write_transfers()
  list_pickups([pickup_rows[1], "P9,Central,#11,,#13,3", pickup_rows[0], pickup_rows[2]])
  expect Desk.new().state.branches.map(branch => branch.lists.pickups.map(pickup => pickup.id))
    == [["P2", "P9", "P1"], ["P3"], []]
  expect changes_at_start().is_empty()
}

test "a sent book's exported rows count wherever it's listed, even if its old branch has left" {
  write_transfers()
  (listed_at, has_left) = each(("Eastside", false), ("Central", false), ("Central", true))
  if has_left { close_for_good("Eastside") }
  list_pickups(["P1,{listed_at},#13,,#{each(13, 15)},3"])
  expect Desk.new().state.notice is none and changes_at_start().is_empty()

  list_pickups(["P1,{listed_at},#13,,#14,3"])
  expect Desk.new().state.notice is some(:warning(text))
    and text.starts_with("The lists bring 1 exported date forward, starting with P1 at Central.")
  expect changes_at_start() == ["pickup,Central,P1,#14,#15"]
}

test "a sent book is ready on the day it was sent, or on a later one that the list gives" {
  write_transfers()
  list_vans(van_rows + ["V1,Central,#12,0", "V2,Central,#17,0"])
  (listing, deadline) = each(
    ("Central,#16,", 19),
    ("Eastside,#16,", 19),
    ("Central,#11,", 16),
    ("Eastside,#11,", 16),
    ("Central,,V1", 16),
    ("Central,,V2", 20),
    ("Eastside,,V2", 16),
  )
  list_pickups(["P1,{listing},#15,4"])
  expect changes_at_start() == ["pickup,Central,P1,#15,#{deadline}"]
}

test "a sent book can't be listed at both branches" {
  write_transfers()
  (first, second) = each(("Eastside", "Central"), ("Central", "Eastside"))
  list_pickups(["P1,{first},#13,,#15,3", pickup_rows[2], "P1,{second},#13,,#15,3"])
  expect complaint() == "pickups.csv: line 4: P1 is listed twice, since Eastside sent it to Central"
}

test "a sent book can't be listed once its host has left" {
  write_transfers()
  close_for_good("Central")
  expect complaint()
    == `pickups.csv: line 2: P1 was sent to "Central", which hours.csv marks as having left`
  list_pickups([pickup_rows[2]])
  expect changes_at_start().is_empty()
}

test "a transfer to an unknown branch is refused with its line" {
  list_records()
  write_export(1, ["transfer,Eastside,P7,#11,#13,Nowhere"])
  expect complaint()
    .starts_with(`changes-0001.csv: line 2: hours.csv has no branch "Nowhere". If it has a new`)
}

test "a row that no export would have is refused" {
  list_records()
  write_export(1, [
    each(
      "transfer,Eastside,P1,#11,#13,",
      "transfer,Eastside,P1,#11,#13,Eastside",
      "transfer,Eastside,P1,#13,#11,Central",
      "pickup,Eastside,P1,#13,#15,Central",
      "hours,Eastside,#13,09:00-17:00,closed,Central",
    ),
  ])
  expect complaint() == "changes-0001.csv: line 2: this isn't a change that was exported"
}

test "a sent book doesn't take the dates of an earlier one that had its id at the host" {
  list_records()
  write_export(1, ["pickup,Central,P1,#14,#28,"])
  write_export(2, ["transfer,Eastside,P1,#11,#13,Central", "pickup,Eastside,P1,#13,#15,"])
  list_pickups(["P1,{each("Central", "Eastside")},#13,,#14,3"])
  expect changes_at_start() == ["pickup,Central,P1,#14,#15"]
}

test "a book isn't sent on because its host once sent away another with its id" {
  write_transfers()
  write_export(2, ["transfer,Mill Road,P1,#26,#26,Eastside"])
  list_pickups(["P1,{each("Mill Road", "Eastside")},#26,,#27,3"])
  expect changes_at_start() == ["pickup,Eastside,P1,#27,#28"]
}

// Starts with Eastside closed from the 13th to the 19th, and this host.
fn Desk.hosted_by(host: Str) -> Desk {
  write("exceptions.csv", [
    "branch,first,last,hours,spread,host",
    "Eastside,#13,#19,closed,1,{host}",
  ])
  Desk.new()
}

const p3_stays = "P3 at Eastside until 12"

fn six_days_hours(cells: Str) -> List<Text> {
  [13, 14, 15, 16, 18, 19].map(day => "hours,Eastside,#{day},{cells}")
}

test "an export has a transfer for each sent book, with its host in a sixth column" {
  list_records()
  var desk = Desk.hosted_by("Central")
  expect desk.press("")[0].ends_with(" 11 changes to export")
  expect desk.export()
    == six_days_hours("09:00-17:00,closed,") + [
      "van,Eastside,V1,#15,#22,",
      "transfer,Eastside,P1,#11,#13,Central",
      "transfer,Eastside,P2,#15,#15,Central",
      "pickup,Eastside,P1,#13,#15,",
      "due,Eastside,C1,#14,#20,",
    ]
  expect exported(1)[0] == "kind,branch,id,was,now,to"
}

test "editing the host updates the books that are sent to it" {
  list_records()
  var desk = Desk.hosted_by("Central")
  before = desk.state.branches
  _ = desk.press("{up} {right}c")
  expect desk.books() == ["P1 to Central on 15 until 17", "P2 to Central on 15 until 18", p3_stays]
  _ = desk.press("{right}{close_days(5)}")
  expect desk.books() == ["P1 at Eastside until 20", "P2 at Eastside until 25", p3_stays]
  _ = desk.press(each("uu", "x[{right}x"))
  expect desk.state.branches == before
}

test "a book is only sent once, so it waits out its host's closure" {
  list_records()
  write("exceptions.csv", [
    "branch,first,last,hours,spread,host",
    "Eastside,#13,#19,closed,1,Central",
    "Central,#14,#20,closed,1,Mill Road",
  ])
  var desk = Desk.new()
  expect desk.books() == ["P1 to Central on 13 until 22", "P2 at Eastside until 25", p3_stays]
  _ = desk.export()
  expect desk.books() == ["P1 at Central until 22", "P2 at Eastside until 25", p3_stays]
}

test "after the export, a book is its host's even if the closure is removed" {
  list_records()
  var desk = Desk.hosted_by("Central")
  _ = desk.export()
  expect desk.press("x")[0].ends_with(" 6 changes to export")
  _ = desk.press("{up}{right}{right}c")
  at_central: List<Text> = ["hours,Central,#15,09:00-17:00,closed", "pickup,Central,P1,#15,#16"]
  expect desk.export() == at_central + six_days_hours("closed,09:00-17:00")
  expect exported(2)[0] == "kind,branch,id,was,now"
}

test "a book stays if any other branch lists its id" {
  list_records()
  list_pickups(pickup_rows + [each("P1,Central,#11,,#13,3", "P1,Mill Road,#05,,#09,3")])
  desk = Desk.hosted_by("Central")
  expect desk.books().has("P1 at Eastside until 20")
    and desk.books().has("P2 to Central on 15 until 18")
}

test "an edit to a host that would push a sent book past the year 9999 is refused" {
  list_records()
  list_pickups(["P1,Eastside,9999-12-27,,9999-12-29,3"])
  write("exceptions.csv", [
    "branch,first,last,hours,spread,host", "Eastside,9999-12-29,9999-12-29,closed,1,Central",
  ])
  var desk = Desk.new()
  before = desk.state.branches
  desk.state.move(rows: -1, columns: days.latest)
  expect desk.press("c")
    .has("Nothing was changed, because P1 would need an open day after 9999-12-31.")
  expect desk.state.branches == before
}

// Closes Eastside from the 13th to the 19th, which is where the cursor ends.
fn Desk.closed() -> Desk {
  var desk = Desk.new()
  expect desk.press(close_days(7))[0].ends_with(" 10 changes to export")
  desk
}

test "n shows the closure's days and the other branches, and Escape changes nothing" {
  list_records()
  var desk = Desk.closed()
  before = desk.press("")
  dialog =
    desk.press("n").filter_map(line => line.split_text("│").get(1).map(cell => "{cell.trim()}"))
  expect dialog[..4]
    == ["Eastside, closed Wed 13 Jan to Tue 19 Jan", "No host", "Central", "Mill Road"]
  expect desk.press("{down}{right}cx{escape}") == before
}

test "a chosen host is named with its closure, and is there after a restart" {
  list_records()
  var desk = Desk.closed()
  expect desk.press(choose_mill_road)
    .has("Exception: closed Wed 13 Jan to Tue 19 Jan (hosted by Mill Road)")
  expect desk.books()
    == ["P1 to Mill Road on 14 until 19", "P2 to Mill Road on 16 until 21", p3_stays]
  expect Desk.new().state.branches == desk.state.branches

  // The dialog starts on the present choice.
  _ = desk.press("n{up}\r")
  expect desk.state.branches == Desk.hosted_by("Central").state.branches
}

test "a new choice is one step to undo, and No host takes it back too" {
  list_records()
  var desk = Desk.closed()
  before = desk.state.branches
  _ = desk.press(choose_mill_road + each("u", "n\ru", "n{up}{up}\r"))
  expect desk.state.branches == before
  expect lines_of("exceptions.csv")
    == ["branch,first,last,hours,spread", "Eastside,#13,#19,closed,1"]
}

test "a host is removed with its closure, and doesn't pass to one below" {
  list_records()
  open = Desk.new().state.branches
  var desk = Desk.closed()
  closed = desk.state.branches
  _ = desk.press("c{choose_mill_road}x")
  expect desk.state.branches == closed
  expect desk.press("{choose_mill_road}x")[0].ends_with(" 0 changes to export")
  expect desk.state.branches == open
}

test "n only warns unless the top exception is a closure" {
  list_records()
  var desk = Desk.closed()
  expect desk.press(each(right, "h9-12\r") + "n")
    .has("Move to a closure to choose a host for its reserved books.")
  expect desk.state.screen is :grid
}

test "a host that's chosen after an export keeps the dates that were told" {
  list_records()
  var desk = Desk.closed()
  _ = desk.export()
  _ = desk.press(choose_central)
  expect desk.export() == ["transfer,Eastside,P1,#11,#13,Central"]
  expect desk.books() == ["P1 at Central until 20", "P2 at Eastside until 25", p3_stays]
}

test "after the export, another choice of host doesn't move a book again" {
  list_records()
  var desk = Desk.hosted_by("Central")
  _ = desk.export()
  expect desk.press("n{each(up, down)}\r")[0].ends_with(" 0 changes to export")
  expect Desk.new().books() == ["P1 at Central until 15", "P2 at Central until 18", p3_stays]
}

test "if a transfer's export is lost, listing the book under its host keeps its days" {
  list_pickups(["P1,Eastside,#11,,#13,3"])
  var desk = Desk.new()
  _ = desk.press("{close_days(2)}{choose_central}ey")
  write_export(1, [])
  list_pickups(["P1,Central,#13,,#15,3"])

  desk = Desk.new()
  expect desk.state.change_count() == 2
  desk.go_to("Central", 14)
  _ = desk.press("c")
  expect desk.export() == [
    "hours,Central,#14,09:00-17:00,closed",
    "pickup,Central,P1,#15,#16",
    "hours,Eastside,#13,09:00-17:00,closed",
    "hours,Eastside,#14,09:00-17:00,closed",
  ]
}

test "a host is found again however odd its name, and a blank one is refused" {
  list_records()
  name = each(`"a,b"`, `" a "`, `"a""b"`, "\"a\r\nb\"", "No host", "'007", "\u{feff}é", "")
  write("hours.csv", hours_rows.map(row => row.replace("Central", name)))
  var desk = Desk.closed()
  expect desk.press(choose_central).has("A branch needs a name to be a host.") == name.is_empty()
  _ = desk.press("ey")
  expect desk.state.branches[0].lists.pickups.size == if name.is_empty() { 0 } else { 2 }
  expect Desk.new().state.branches == desk.state.branches
}

test "a long list of hosts scrolls to its last" {
  list_records()
  write("hours.csv", hours_rows + List.filled_by(40, at => "B{at}{",9-17".repeat(7)}"))
  var desk = Desk.closed()
  expect desk.press("n{down.repeat(50)}").any(line => line.contains("B39"))
  expect desk.press("\r").any(line => line.ends_with("(hosted by B39)"))
}

test "both branches show how many books they'll send or receive, until the export" {
  list_records()
  var desk = Desk.closed()
  expect desk.press(choose_central).has("Hosting: 2 books to send")
  expect desk.press(up).has("Hosting: 2 books to receive")
  expect not desk.press(each("{down}{down}", "ey")).any(line => line.starts_with("Hosting"))
}

test "the screen counts the books that only their ids keep from being sent" {
  list_records()
  list_pickups(pickup_rows + ["P1,Central,#11,,#13,3", "P3,Central,#11,,#13,3"])
  var desk = Desk.closed()
  expect not desk.press("").any(line => line.starts_with("Hosting"))
  expect desk.press(choose_central)
    .any(line => line.starts_with("Hosting: 1 book to send, 1 book stays because of its id"))
}

test "l lists each transfer with its host" {
  list_records()
  var desk = Desk.closed()
  expect desk.press("l")[1] == "Branch What Which Was Now"
  lines = desk.press("l{choose_mill_road}l")
  expect lines[1] == "Branch What Which Was Now To"
  expect lines[8..12] == [
    "Eastside Van load V1 Fri 15 Jan 2027 Fri 22 Jan 2027",
    "Eastside Transfer P1 Mon 11 Jan 2027 Thu 14 Jan 2027 Mill Road",
    "Eastside Transfer P2 Fri 15 Jan 2027 Sat 16 Jan 2027 Mill Road",
    "Eastside Pickup P1 Wed 13 Jan 2027 Tue 19 Jan 2027",
  ]
}
