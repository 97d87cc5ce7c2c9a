// Makes up a county to try the program on.
import io
import random
import ./days { Day }

table Place | title: Str  | week: Str                                       | daily_dues: Int | van_weekday: Int {
  central   | "Central"   | "9-20,9-20,9-20,9-20,9-18,9-17,13-17"           | 90              | 0
  eastside  | "Eastside"  | "10-18,10-18,10-20,10-18,10-18,10-16,closed"    | 40              | 2
  mill_road | "Mill Road" | "closed,10-18,10-18,12-20,10-18,9:30-13,closed" | 25              | 3
  oak_hill  | "Oak Hill"  | "10-17,10-17,closed,10-19,10-17,10-14,closed"   | 20              | 1
  riverbend | "Riverbend" | "closed,13-18,closed,13-18,closed,9-13,closed"  | 12              | 3
}

const loan_days = 28
const van_weeks = 8
const promised_days = 6

// A day with room for the made-up dates on both sides of it.
pub type Today = Day where days.earliest + 7 <= it <= days.latest - van_weeks * 7

type Sheets {
  hours: Text = "branch,mon,tue,wed,thu,fri,sat,sun\n",
  checkouts: Text = "id,branch,due\n",
  vans: Text = "id,branch,date,returns\n",
  pickups: Text = "id,branch,ready,van,deadline,open_days\n",
  rng: random.Rng,
  last_id: Int = 1000,
}

// Fails unless `folder` is new or empty, so it can't be mixed up with real lists.
pub fn write(folder: Path, today: Today) {
  io.make_folders(folder)
  if not io.list_names(folder).is_empty() { fail io.error(folder, :not_empty) }

  var sheets = Sheets { rng: random.new(1) }
  for place in Place.all { sheets.add_place(place, today) }
  io.save_new("{folder}/checkouts.csv", sheets.checkouts)
  io.save_new("{folder}/vans.csv", sheets.vans)
  io.save_new("{folder}/pickups.csv", sheets.pickups)
  io.save_new("{folder}/hours.csv", sheets.hours)
}

fn Place.is_open(self, day: Day) -> Bool { @week.split(',').get(days.weekday(day)) != "closed" }

fn Place.deadline(self, shelved: Day) -> Day {
  var day = shelved - 1, count = 0
  while count < promised_days {
    day += 1
    if @is_open(day) { count += 1 }
  }

  day
}

fn Sheets.add_place(edit self, place: Place, today: Day) {
  @hours.add("{place.title},{place.week}\n")
  for day in today..today + van_weeks * 7 {
    if not place.is_open(day) { continue }
    if day < today + loan_days { @add_checkouts(place, day) }
    if days.weekday(day) == place.van_weekday { @add_van(place, day, day < today + 14) }
  }

  for day in today - 4..=today {
    if place.is_open(day) { @add_pickups(place, day, "{days.date(day)},") }
  }
}

fn Sheets.add_checkouts(edit self, place: Place, due: Day) {
  for _ in 0..@roughly(place.daily_dues) {
    @checkouts.add("C{@new_id()},{place.title},{days.date(due)}\n")
  }
}

fn Sheets.add_van(edit self, place: Place, day: Day, has_reserved_books: Bool) {
  id = "V{@new_id()}"
  @vans.add("{id},{place.title},{days.date(day)},{@roughly(place.daily_dues)}\n")
  if has_reserved_books { @add_pickups(place, day, ",{id}") }
}

// `arrival` has the cells for both ready and van.
fn Sheets.add_pickups(edit self, place: Place, shelved: Day, arrival: Str) {
  deadline = days.date(place.deadline(shelved))
  for _ in 0..@roughly(place.daily_dues / 4) {
    @pickups.add("P{@new_id()},{place.title},{arrival},{deadline},{promised_days}\n")
  }
}

fn Sheets.new_id(edit self) -> Int {
  @last_id += 1
  @last_id
}

fn Sheets.roughly(edit self, count: Int) -> Int { count * (70 + @rng.below(60)) / 100 }
