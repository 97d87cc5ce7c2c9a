// Random sessions at the keyboard, compared with a plain model of the rules that shares no code
// with the program. The model counts days from Monday 4 January 2027.
import io
import random
import time
import ./app { App }
import ./days
import ./fixtures { jan }
import ./office { Desk, down, right, up }

with Fs, Disk, FileInfo, FileControl = office.bare_county()

type Offset = Int where 0 <= it < 21
type Length = Int where 0 <= it < 9
type Promise = Int where 1 <= it <= 7

type Row = Int where 0 <= it < 3

// The selection starts at the row `from`, and is stretched to the row `to`.
type Block { from: Row, to: Row, first: Offset, length: Length }

type Step =
  | close(Block)
  | open(Block)
  | remove(Block)
  | widen(Row, Offset)
  | narrow(Row, Offset)
  | host(Row, Offset, choice: Row)  // The choice is a line of the dialog.
  | undo
  | export
  | export_branch(Row)
  | restart
  | newer_lists(Row, News)

type News =
  | caught_up  // The lists now have the exported dates, and sent books under their hosts.
  | returned
  | renewed(Length)
  | lent(Offset)
  | rebooked(Offset)
  | brought_forward(Length)  // The lists have new dates that are earlier than the exported ones.

type Steps = List<Step> where it.size <= 16
type Dues = List<Offset> where it.size <= 30
type Vans = List<Offset> where 1 <= it.size <= 4

// If `ready` is none, the book comes on the van that `van` picks.
type Hold { ready: Offset?, van: u8, deadline: Offset, promised: Promise, may_share_id: Bool }
type Holds = List<Hold> where it.size <= 4
type Lists { dues: Dues, vans: Vans, holds: Holds }

table Site | title: Str  | usual: Str    | days_off: List<Int> {
  eastside | "Eastside"  | "09:00-17:00" | [6]
  mill     | "Mill Road" | "10:00-18:00" | [0, 6]
  hill     | "Hill"      | "09:00-12:00" | [1, 2, 4]
}

type Layer {
  first: Int,
  last: Int,
  is_open: Bool,
  spread: Int = 1,
  host: Site? = none,
  is_exported: Bool = false,
}

type Request = layer(Layer) | widen(day: Int) | narrow(day: Int)
type Trip { to: Site, day: Int }

// Unlike the program, the model keeps a sent book with the branch that it came from.
type Told { dues: List<Int>, vans: List<Int>, deadlines: List<Int>, trips: List<Trip?> }

// An export's row for a book, a pickup or a van.
type Moved { kind: Text, id: Int, was: Int, now: Int }

// One branch. `told_hours` has an entry for each day that a step can reach.
type Model {
  site: Site,
  holds: List<Hold>,
  told: Told,
  listed: Told,         // what the lists say, which may be from before an export
  first_book: Int = 0,  // the id of the first checkout
  told_hours: List<Text> = [],
  exported_days: List<Int> = [],
  exported: List<Moved> = [],
  requests: List<Request> = [],
  layers: List<Layer> = [],
}

fn Model.new(site: Site, lists: Lists) -> Model {
  told = Told {
    dues: lists.dues.map(day => Int(day)),
    vans: lists.vans.map(day => Int(day)),
    deadlines: lists.holds.map(hold => Int(hold.deadline)),
    trips: List.filled(lists.holds.size, none),
  }

  var model = Model { site, holds: lists.holds, told, listed: told }
  model.told_hours = model.all_hours()
  model
}

fn Model.is_open(self, day: Int) -> Bool {
  var open = not @site.days_off.has(day.floor_mod(7))
  for layer in @layers {
    if layer.first <= day <= layer.last { open = layer.is_open }
  }

  open
}

fn Model.all_hours(self) -> List<Text> {
  List.filled_by(30, day => {
    if not @is_open(day) { return "closed" }
    if @layers.any(layer => layer.first <= day <= layer.last) {
      "09:00-12:00"
    } else {
      "{@site.usual}"
    }
  })
}

fn Model.first_open(self, day: Int) -> Int {
  if @is_open(day) { day } else { @first_open(day + 1) }
}

fn Model.count_open(self, first: Int, last: Int) -> Int {
  List.filled_by(max(last - first + 1, 0), at => first + at).count(day => @is_open(day))
}

fn Model.delivery(self, day: Int) -> Int {
  @told.vans.filter(run => run >= day and @is_open(run)).min() else @first_open(day)
}

fn Model.hold_id(self, at: Int) -> Int {
  if @holds[at].may_share_id { at } else { 10 * (Int(@site) + 1) + at }
}

fn Model.shares_id(self, at: Int, all: [Model]) -> Bool {
  all.count(model => at < model.holds.size and model.hold_id(at) == @hold_id(at)) > 1
}

// The branch that people were told has this record.
fn Model.holder(self, kind: Str, id: Int) -> Site {
  if kind == "pickup" { @told.trips[id % 10]?.to else @site } else { @site }
}

fn Model.wait_start(self, at: Int) -> Int {
  @holds[at].ready.map(day => Int(day)) else @told.vans[@holds[at].van % @told.vans.size]
}

fn Model.deadline_at(self, at: Int, keeper: Model, shelved: Int) -> Int {
  var day = @told.deadlines[at]
  while not keeper.is_open(day) or keeper.count_open(shelved, day) < @holds[at].promised {
    day += 1
  }

  day
}

fn Model.wait_end(self, at: Int) -> Int {
  start = @wait_start(at)
  @deadline_at(at, self, if @holds[at].ready is none { @delivery(start) } else { start })
}

fn Model.first_chance(self, at: Int, all: [Model]) -> Trip? {
  for day in @wait_start(at)..=@wait_end(at) {
    top = @layers.last_where(layer => layer.first <= day <= layer.last) else continue
    if top.host is some(to) and all[Int(to)].is_open(day) { return Trip { to, day } }
  }

  none
}

fn Model.trip(self, at: Int, all: [Model]) -> Trip? {
  if @shares_id(at, all) { none } else { @told.trips[at] else @first_chance(at, all) }
}

fn Model.deadline(self, at: Int, all: [Model]) -> Int {
  trip = @trip(at, all) else return @wait_end(at)
  @deadline_at(at, all[Int(trip.to)], trip.day)
}

// Whether `layer` is a closure with a day in the unbroken closed spell that ends at `reopening`.
fn Model.ends_at(self, layer: Layer, reopening: Int) -> Bool {
  last = min(layer.last, reopening - 1)
  not layer.is_open and layer.first <= last and @count_open(last, reopening - 1) == 0
}

fn Model.spread_at(self, reopening: Int) -> Int {
  @layers.filter(layer => @ends_at(layer, reopening)).map(layer => layer.spread).max() else 1
}

fn Model.ask(edit self, request: Request) {
  @requests.push(request)
  match request {
    :layer(layer) => @layers.push(layer)
    :widen(day) => {
      reopening = @first_open(day)
      newest = @layers.find_last_where(layer => @ends_at(layer, reopening)) else return
      under_cursor = @layers.find_last_where(layer => {
        @ends_at(layer, reopening) and layer.first <= day <= layer.last
      })

      @layers[under_cursor else newest].spread = @spread_at(reopening) + 1
    }
    :narrow(day) => {
      reopening = @first_open(day)
      widest = @spread_at(reopening)
      for at in 0..@layers.size {
        if @ends_at(@layers[at], reopening) and @layers[at].spread == widest and widest > 1 {
          @layers[at].spread -= 1
        }
      }
    }
  }
}

// Whether removing the top layer on these days would open a past day that was exported as closed.
fn Model.would_open_past(self, first: Int, last: Int, today: Int) -> Bool {
  var without = copy self
  without.remove(first, last)
  @exported_days.any(day => {
    day < today and @told_hours[day] == "closed" and not @is_open(day) and without.is_open(day)
  })
}

// Starts again, and does everything but add the top layer on these days, or has it stop by `end`.
fn Model.remove(edit self, first: Int, last: Int, end: Int? = none) {
  top = @requests.find_last_where(request => {
    request is :layer(layer) and max(layer.first, first) <= min(layer.last, last)
  })

  @layers.clear()
  for at, request in replace(edit @requests, []) {
    if at != top {
      @ask(request)
    } else if request is :layer(layer) and end is some(day) {
      @ask(:layer(Layer { ..layer, last: min(layer.last, day) }))
    }
  }
}

fn Model.choose_host(edit self, day: Int, choice: Int) {
  top = @requests.find_last_where(
    request => request is :layer(layer) and layer.first <= day <= layer.last
  ) else return
  :layer(closure) = @requests[top] else return
  if closure.is_open { return }

  host: Site? = if choice == 0 { none } else { Site.all.filter(site => site != @site)[choice - 1] }
  @layers[@requests[..top].count(request => request is :layer(_))].host = host
  @requests[top] = :layer(Layer { ..closure, host })
}

// The drafts start at the first layer that gives a day pending hours, with no others over it.
fn Model.without_draft_closures(self) -> Model {
  hours = @all_hours()
  var kept = List<Layer>(), is_draft = false
  for at, layer in @layers {
    for day in layer.first..=layer.last {
      above = @layers[at..].filter(other => other.first <= day <= other.last)
      if hours[day] != @told_hours[day] and above.all(other => other.is_open == layer.is_open) {
        is_draft = true
      }
    }

    if layer.is_open or not is_draft { kept.push(layer) }
  }

  Model { ..self, layers: kept }
}

// The trip and the deadline of each book that this branch still has.
fn Model.fates(self, all: [Model]) -> List<(Trip?, Int)> {
  List
    .filled_by(@holds.size, at => at)
    .filter(at => @told.trips[at] is none)
    .map(at => (@trip(at, all), @deadline(at, all)))
}

// Tells people the rows that `sites` have, if `now` is this branch's preview.
fn Model.tell(edit self, now: Told, sites: [Site]) {
  @exported += @pending(now).filter(row => sites.has(@holder(row.kind, row.id)))
  for at in 0..@holds.size {
    if sites.has(@holder("pickup", @hold_id(at))) { @told.deadlines[at] = now.deadlines[at] }
  }

  if not sites.has(@site) { return }
  @told = Told { ..now, deadlines: @told.deadlines }
  for day, hours in @all_hours() {
    if hours != @told_hours[day] { @exported_days.push(day) }
  }

  @told_hours = @all_hours()
  for edit layer in @layers { layer.is_exported = true }
  for edit request in @requests {
    if edit request is :layer(layer) { layer.is_exported = true }
  }
}

fn Model.take_news(edit self, news: News) {
  match news {
    :caught_up => @listed = @told
    :lent(due) => {
      @told.dues.push(due)
      @listed.dues.push(due)
    }
    :rebooked(day) => {
      @listed.vans[0] = day
      @told.vans[0] = day
      rows = @exported.filter(row => row.kind.ends_with("van") and row.id == 0)
      newest = rows.find_last_where(row => row.was == day or row.now == day) else return
      for row in rows[newest..] {
        if row.was == @told.vans[0] { @told.vans[0] = row.now }
      }
    }
    :brought_forward(extra) => {
      for at in 0..@told.dues.size {
        latest = @latest_exported("due", @first_book + at) else continue
        @told.dues[at] = latest
        @listed.dues[at] = latest - 1 - extra
      }

      for at in 0..@told.deadlines.size {
        latest = @latest_exported("pickup", @hold_id(at)) else continue
        @told.deadlines[at] = latest
        @listed.deadlines[at] = latest - 1 - extra
      }
    }
    :returned | :renewed(_) if @told.dues.is_empty() => {}
    :returned => {
      _ = @told.dues.remove(0)
      _ = @listed.dues.remove(0)
      @first_book += 1
    }
    :renewed(extra) => {
      @told.dues[0] += 1 + extra
      @listed.dues[0] = @told.dues[0]
    }
  }
}

fn Model.rows_for(self, kind: Str, id: Int) -> List<Moved> {
  @exported.filter(row => row.kind == kind and row.id == id)
}

fn Model.latest_exported(self, kind: Str, id: Int) -> Int? {
  @rows_for(kind, id).map(row => row.now).max()
}

fn Model.is_disputed(self, kind: Str, id: Int, listed: Int) -> Bool {
  rows = @rows_for(kind, id)
  rows.any(row => listed < row.now) and not rows.any(row => row.was == listed)
}

// Each van brings three books.
fn Model.returns_on(self, day: Int, dues: [Int]) -> Int {
  dues.count(due => due == day) + 3 * @told.vans.count(run => @delivery(run) == day)
}

fn Model.busiest(self, dues: [Int]) -> Int {
  List.filled_by(100, day => @returns_on(day, dues)).max() else 0
}

fn iso(offset: Int) -> Text { "{time.Date.from_day_number(jan(4 + offset))}" }

// The rows that the next export should have, if `now` is the preview.
fn Model.pending(self, now: Told) -> List<Moved> {
  var rows = List<Moved>()
  for id, day in now.vans {
    kind = if @told.vans.has(day) { "van" } else { "extra_van" }
    rows.push(Moved { kind, id, was: @told.vans[id], now: day })
  }

  for at, day in now.deadlines {
    (id, listed) = (@hold_id(at), @listed.deadlines[at])
    was = if @is_disputed("pickup", id, listed) { listed } else { @told.deadlines[at] }
    rows.push(Moved { kind: "pickup", id, was, now: day })
  }

  for at, day in now.dues {
    (id, listed) = (@first_book + at, @listed.dues[at])
    was = if @is_disputed("due", id, listed) { listed } else { @told.dues[at] }
    rows.push(Moved { kind: "due", id, was, now: day })
  }

  rows.filter(row => row.was != row.now)
}

fn Model.hours_rows(self) -> List<Text> {
  var rows = List<Text>()
  for day, hours in @all_hours() {
    was = @told_hours[day]
    if hours != was { rows.push("hours,{@site.title},{iso(day)},{was},{hours}") }
  }

  rows
}

// The rest of this branch's rows in the next export, if `now` is each branch's preview.
fn Model.record_rows(self, all: [Model], now: [Told]) -> List<Text> {
  moved = all.flat_map(
    model => model.pending(now[Int(model.site)])
      .filter(row => model.holder(row.kind, row.id) == @site)
  )
  var rows = moved.map(row => "{row.kind},{@site.title},{row.id},{iso(row.was)},{iso(row.now)}")
  for at, previewed in now[Int(@site)].trips {
    if previewed is some(trip) and @told.trips[at] is none {
      dates = "{iso(@wait_start(at))},{iso(trip.day)}"
      rows.push("transfer,{@site.title},{@hold_id(at)},{dates},{trip.to.title}")
    }
  }

  rows.sorted_by(row => ["transfer", "pickup", "due"].find(row.cut(',').0) else -1)
}

// Every due date and deadline: its kind, its id, what the list has, and what people were told.
fn Model.borrowers_dates(self) -> List<(Text, Int, Int, Int)> {
  var all = List<(Text, Int, Int, Int)>()
  for at, told in @told.dues { all.push(("due", @first_book + at, @listed.dues[at], told)) }
  for at, told in @told.deadlines {
    all.push(("pickup", @hold_id(at), @listed.deadlines[at], told))
  }

  all
}

fn Model.dispute_count(self) -> Int {
  @borrowers_dates().count(((kind, id, listed, _)) => @is_disputed(kind, id, listed))
}

fn write_lists(models: [Model]) {
  var hours = "branch,mon,tue,wed,thu,fri,sat,sun\n"
  var checkouts = "id,branch,due\n", vans = "id,branch,date,returns\n"
  var pickups = "id,branch,ready,van,deadline,open_days\n"
  for model in models {
    (site, dates) = (model.site, model.listed)
    week = List.filled_by(7, day => if site.days_off.has(day) { "closed" } else { site.usual })
    hours.add("{site.title},{week.join(",")}\n")
    for at, due in dates.dues {
      checkouts.add("{model.first_book + at},{site.title},{iso(due)}\n")
    }

    for at, run in dates.vans { vans.add("{at},{site.title},{iso(run)},3\n") }
    for at, hold in model.holds {
      arrival = if dates.trips[at] is some(trip) {
        "{iso(trip.day)},"
      } else if hold.ready is some(day) {
        "{iso(day)},"
      } else {
        ",{hold.van % dates.vans.size}"
      }

      (id, holder) = (model.hold_id(at), dates.trips[at]?.to else site)
      pickups.add("{id},{holder.title},{arrival},{iso(dates.deadlines[at])},{hold.promised}\n")
    }
  }

  Fs.write_file("county/hours.csv", hours)
  Fs.write_file("county/checkouts.csv", checkouts)
  Fs.write_file("county/vans.csv", vans)
  Fs.write_file("county/pickups.csv", pickups)
}

fn press(edit desk: Desk, row: Row, day: Int, keys: Str) {
  desk.state.clear_selection()
  desk.go_to(Site.all[row].title, 4 + day)
  _ = desk.draw(keys)
}

fn press_on(edit desk: Desk, block: Block, keys: Str) {
  vertical = if block.to < block.from { up } else { down }
  stretch = vertical.repeat((block.to - block.from).abs()) + right.repeat(block.length)
  press(edit desk, block.from, block.first, " " + stretch + keys)
}

// Returns a hold's deadline and its trip, whether that's exported or not.
fn shown_hold(state: App, model: Model, id: Int) -> (Int, Trip?) {
  holder = model.holder("pickup", id)
  branch = state.branches[Int(holder)]
  at = branch.lists.pickups.find_where(pickup => pickup.id == "{id}") else panic("a book is lost")
  trip = if branch.dates.places[at] is :sent(transfer) {
    to = Site.all.first_where(site => site.title == transfer.to) else panic("it's sent nowhere")
    some(Trip { to, day: transfer.now - jan(4) })
  } else {
    branch.lists.pickups[at].received.map(day => Trip { to: holder, day: day - jan(4) })
  }

  (branch.dates.deadlines[at] - jan(4), trip)
}

fn shown(state: App, model: Model) -> Told {
  dates = state.branches[Int(model.site)].dates
  holds = List.filled_by(model.holds.size, at => shown_hold(state, model, model.hold_id(at)))
  Told {
    dues: dates.dues.map(day => day - jan(4)),
    vans: dates.deliveries.map(day => day - jan(4)),
    deadlines: holds.map(hold => hold.0),
    trips: holds.map(hold => hold.1),
  }
}

fn shown_rows(state: App, site: Site) -> List<Text> {
  state.branches[Int(site)].changes.filter_map(change => match change {
    :hours(_) => none
    :move(new) => "{new.kind.name},{site.title},{new.id},{days.date(new.was)},{days.date(new.now)}"
    :transfer(new) =>
      "transfer,{site.title},{new.id},{days.date(new.was)},{days.date(new.now)},{new.to}"
  })
}

// If a list has my date earlier than I was told, some export, past or pending, takes it from that
// listed date to a later one.
fn check_corrected(model: Model, state: App) {
  for (kind, id, listed, told) in model.borrowers_dates() {
    if listed >= told { continue }
    pending = state.branches[Int(model.holder(kind, id))].changes.filter_map(change => {
      :move(moved) = change else return none
      number = moved.id.to_int() else panic("the model's ids are numbers")
      Moved { kind: moved.kind.name, id: number, was: moved.was - jan(4), now: moved.now - jan(4) }
    })

    rows = model.exported + pending
    expect rows.any(row => (row.kind, row.id, row.was) == (kind, id, listed) and row.now > listed)
  }
}

fn check_holds(model: Model, all: [Model], now: Told) {
  for at, hold in model.holds {
    expect now.trips[at] == model.trip(at, all) and now.deadlines[at] == model.deadline(at, all)

    // Whatever the rules for sending are, a reader loses no days, and nothing that they were told.
    expect now.deadlines[at] >= model.told.deadlines[at]
    expect model.told.trips[at] is none or now.trips[at] == model.told.trips[at]
    if now.trips[at] is some(trip) {
      expect all[Int(trip.to)].count_open(trip.day, now.deadlines[at]) >= hold.promised
    }
  }
}

fn check(model: Model, all: [Model], state: App) {
  check_corrected(model, state)
  now = shown(state, model)
  check_holds(model, all, now)
  expect now.vans == model.told.vans.map(run => model.delivery(run))
  expect now.dues.size == model.told.dues.size
  for at, was in model.told.dues {
    allowed = if model.is_open(was) { 1 } else { model.spread_at(model.first_open(was)) }
    expect model.is_open(now.dues[at]) and 1 <= model.count_open(was, now.dues[at]) <= allowed

    // No day that the book may go to would still be quieter with it.
    here = model.returns_on(now.dues[at], now.dues)
    var choice = was - 1
    for _ in 0..allowed {
      choice = model.first_open(choice + 1)
      expect model.returns_on(choice, now.dues) + 1 >= here
    }
  }

  expect model.busiest(now.dues) <= model.busiest(model.told.dues.map(due => model.first_open(due)))
  branch = state.branches[Int(model.site)]
  expect branch.dates.places.count(place => place is :stays_for_id)
    == List
      .filled_by(model.holds.size, at => at)
      .count(at => model.shares_id(at, all) and model.first_chance(at, all) is not none)
  for day in 0..35 {
    if model.is_open(day) {
      expect branch.calendar.spread_at(jan(4 + day)) == model.spread_at(day)
    }
  }

  for day in 0..100 {
    expect branch.pile_on(jan(4 + day)).total() == model.returns_on(day, now.dues)
  }
}

// The program, and beside it a model of each branch.
type Trial { desk: Desk, today: Int, models: List<Model>, history: List<List<Model>> = [] }

fn Trial.new(lists: [Lists; 3], today: Int) -> Trial {
  run_as_written()
  models = Site.all.map(site => Model.new(site, lists[Int(site)]))
  write_lists(models)
  Trial { desk: Desk.new(4 + today), today, models }
}

fn Trial.shown(self) -> List<Told> { @models.map(model => shown(@desk.state, model)) }

fn Trial.check(self) {
  now = @shown()
  for model in @models {
    check(model, @models, @desk.state)
    expect shown_rows(@desk.state, model.site) == model.record_rows(@models, now)
  }

  expect @desk.state.branches.sum(branch => branch.lists.pickups.size)
    == @models.sum(model => model.holds.size)

  // A restart at any moment would show the same.
  restarted = Desk.new(4 + @today).state
  for row, branch in restarted.branches {
    running = @desk.state.branches[row]
    expect branch.calendar == running.calendar and branch.dates == running.dates
    expect branch.changes == running.changes
  }

  disputed = @models.sum(model => model.dispute_count())
  if disputed == 0 {
    expect restarted.notice is none
  } else {
    expect restarted.notice is some(:warning(text))
      and text.starts_with("The lists bring {disputed} exported")
  }
}

fn Trial.rows(self, sites: [Site]) -> List<Text> {
  now = @shown()
  chosen = @models.filter(model => sites.has(model.site))
  chosen.flat_map(model => model.hours_rows() + model.record_rows(@models, now))
}

fn Trial.export(edit self) {
  expect @desk.state.change_count() == @rows(Site.all).size
  if @desk.state.change_count() > 0 { @export_sites(Site.all, "ey") }
  expect @desk.state.change_count() == 0
}

fn Trial.export_branch(edit self, row: Row) {
  (model, before) = (@models[row], @desk.state)
  undrafted = @models.map(other => other.without_draft_closures())
  if @rows([model.site]).is_empty() or model.fates(undrafted) != model.fates(@models) {
    files = Fs.files
    press(edit @desk, row, 0, if before.change_count() == 0 { "e" } else { "eb" })
    expect @desk.state.notice is some(:warning(_))
    expect @desk.state.branches == before.branches and Fs.files == files
    return
  }

  @check_drafts_stay_removable(model)
  @export_sites([model.site], "eb")
  for other, branch in @desk.state.branches {
    expect branch.changes == if other == row { [] } else { before.branches[other].changes }
  }
}

// However drafts are recognized, no book's fate is settled by a closure that's yet to be announced.
fn Trial.check_drafts_stay_removable(self, sender: Model) {
  for row, host in @models {
    for at, layer in host.layers {
      if layer.is_open or layer.is_exported { continue }
      var without = copy @models
      _ = without[row].layers.remove(at)
      for day in layer.first..=layer.last {
        if host.told_hours[day] != "closed" and without[row].is_open(day) != host.is_open(day) {
          expect sender.fates(without) == sender.fates(@models)
        }
      }
    }
  }
}

fn Trial.export_sites(edit self, sites: [Site], keys: Str) {
  (now, rows) = (@shown(), @rows(sites))
  press(edit @desk, Int(sites[0]), 0, keys)
  text = io.read_text("county/exports/changes-{@desk.state.last_export.zero_pad(4)}.csv")
  blank_to = if rows.any(row => row.starts_with("transfer")) { "," } else { "" }
  padded = rows.map(row => if row.starts_with("transfer") { row } else { row + blank_to })
  expect text.lines()[1..].join("\n") == padded.join("\n")
  @history.clear()
  for edit model in @models { model.tell(now[Int(model.site)], sites) }
  expect @shown() == now
}

// Whether x on the block would end this branch's closure early. The cursor is on its last day.
fn Trial.reopens_early(self, model: Model, block: Block) -> Bool {
  last = block.first + block.length
  last >= @today and model.would_open_past(block.first, last, @today)
}

fn Trial.add_layer(edit self, block: Block, is_open: Bool) {
  keys = if is_open { "h9-12\r" } else { "c" }
  before = @shown()
  press_on(edit @desk, block, keys)
  @history.push(@models)
  layer = Layer { first: block.first, last: block.first + block.length, is_open }
  (top, bottom) = (min(block.from, block.to), max(block.from, block.to))
  for row in top..=bottom { @models[row].ask(:layer(layer)) }
  if @models[top..=bottom].any(model => @reopens_early(model, block)) { return }

  // Taking a layer straight off again has to leave no trace.
  press_on(edit @desk, block, "x")
  expect @shown() == before
  press(edit @desk, 0, 0, "u")
}

fn Trial.remove_layer(edit self, block: Block) {
  press_on(edit @desk, block, "x")
  before = @models
  for row in min(block.from, block.to)..=max(block.from, block.to) {
    end: Int? = if @reopens_early(@models[row], block) { @today - 1 } else { none }
    @models[row].remove(block.first, block.first + block.length, end)
  }

  if @models != before { @history.push(before) }
}

fn Trial.change_spread(edit self, row: Row, day: Int, key: Str, request: Request) {
  press(edit @desk, row, day, key)
  before = @models
  @models[row].ask(request)
  if @models[row].layers != before[row].layers { @history.push(before) }
}

fn Trial.choose_host(edit self, row: Row, day: Int, choice: Int) {
  press(edit @desk, row, day, "n{up}{up}{down.repeat(choice)}\r")
  before = @models
  @models[row].choose_host(day, choice)
  if @models != before { @history.push(before) }
}

fn Trial.busiest(self, row: Row) -> Int { @models[row].busiest(@shown()[row].dues) }

fn Trial.restart(edit self) {
  @desk = Desk.new(4 + @today)
  @history.clear()
}

fn Trial.take_step(edit self, step: Step) {
  match step {
    :close(block) => @add_layer(block, false)
    :open(block) => @add_layer(block, true)
    :remove(block) => @remove_layer(block)
    :widen(row, day) => {
      before = @busiest(row)
      @change_spread(row, day, "+", :widen(day))
      expect @busiest(row) <= before
    }
    :narrow(row, day) => @change_spread(row, day, "-", :narrow(day))
    :host(row, day, choice) => @choose_host(row, day, choice)
    :undo => {
      press(edit @desk, 0, 0, "u")
      if @history.pop() is some(earlier) { @models = earlier }
    }
    :export => @export()
    :export_branch(row) => @export_branch(row)
    :restart => @restart()
    :newer_lists(row, news) => {
      @models[row].take_news(news)
      write_lists(@models)
      @restart()
    }
  }
}

fn run_session(lists: [Lists; 3], steps: [Step], today: Int = 0) {
  var trial = Trial.new(lists, today)
  trial.check()
  for step in steps {
    trial.take_step(step)
    trial.check()
  }
}

test "any session keeps the rules" (lists: [Lists; 3], steps: Steps) { run_session(lists, steps) }

// Generated steps are few and far apart. These are all around one weekend, so that closures meet.
fn crowded_step(edit rng: random.Rng) -> Step {
  (row, day) = (rng.below(2), 3 + rng.below(7))
  block = Block { from: row, to: rng.below(3), first: day, length: rng.below(3) }
  news: [News; 5] = [
    :caught_up,
    :returned,
    :renewed(block.length),
    :lent(day),
    :brought_forward(block.length),
  ]
  match rng.below(24) {
    0..=4 => :close(block)
    5 | 6 => :open(block)
    7..=10 => :remove(block)
    11..=16 => :widen(row, day)
    17..=19 => :narrow(row, day)
    20 => :undo
    21 => :export
    22 => :restart
    else => :newer_lists(row, news[rng.below(5)])
  }
}

test "a long and crowded session keeps the rules" (lists: [Lists; 3], seed: u64) {
  set_time_limit(120s)
  var rng = random.new(seed)
  run_session(lists, List.filled_by(40, _ => crowded_step(edit rng)))
}

// In the other sessions, a newer list seldom comes between two exports.
test "exports that take turns with lists that lose their dates keep the rules" (
  lists: [Lists; 3],
  seed: u64,
) {
  set_time_limit(120s)
  var rng = random.new(seed), steps = List<Step>()
  for _ in 0..4 {
    block = Block { from: 0, to: 2, first: rng.below(15), length: rng.below(6) }
    steps.extend([:close(block), crowded_step(edit rng), :export])
    steps.push(:newer_lists(rng.below(2), :brought_forward(rng.below(6))))
    steps.push(crowded_step(edit rng))
  }

  run_session(lists, steps)
}

// In the other sessions, n seldom finds a closure.
test "a session whose closures have hosts keeps the rules" (lists: [Lists; 3], seed: u64) {
  set_time_limit(120s)
  var rng = random.new(seed), steps = List<Step>()
  for _ in 0..6 {
    (row, day) = (rng.below(3), rng.below(21))
    block = Block { from: row, to: row, first: day, length: rng.below(9) }
    afterwards: [Step; 8] = [
      :export,
      :export,
      :undo,
      :remove(block),
      :host(row, day, rng.below(3)),
      :newer_lists(rng.below(3), :caught_up),
      :newer_lists(rng.below(3), :brought_forward(rng.below(6))),
      crowded_step(edit rng),
    ]
    steps.extend([:close(block), :host(row, day, 1 + rng.below(2))])
    for _ in 0..2 { steps.push(afterwards[rng.below(8)]) }
  }

  run_session(lists, steps)
}

// Every branch has a book waiting when it closes, so that hosts' drafts often decide its fate.
test "a session that exports one branch at a time keeps the rules" (drawn: [Lists; 3], seed: u64) {
  set_time_limit(120s)
  var rng = random.new(seed), steps = List<Step>(), lists = copy drawn
  for edit one in lists {
    waiting = Hold {
      ready: 2,
      van: 0,
      deadline: 7,
      promised: 1 + rng.below(7),
      may_share_id: false,
    }

    one.holds = [waiting] + one.holds.first_items(3)
  }

  for _ in 0..6 {
    (row, day) = (rng.below(3), 2 + rng.below(8))
    block = Block { from: row, to: row, first: day, length: rng.below(4) }
    between: [Step; 6] = [
      :close(Block { ..block, to: rng.below(3), first: day + 1 }),
      :open(Block { ..block, to: rng.below(3), first: day + 1 }),
      :export_branch(rng.below(3)),
      :newer_lists(rng.below(3), :caught_up),
      :newer_lists(rng.below(3), :brought_forward(rng.below(6))),
      crowded_step(edit rng),
    ]
    steps.extend([:close(block), :host(row, day, rng.below(3)), between[rng.below(6)]])
    steps.extend([:export_branch(rng.below(3)), crowded_step(edit rng)])
  }

  run_session(lists, steps)
}

// In the other sessions, no day is past. reopening.tests covers the spreads.
test "a session that reopens early keeps the rules" (lists: [Lists; 3], seed: u64) {
  set_time_limit(120s)
  var rng = random.new(seed)
  steps = List.filled_by(24, _ => {
    (row, day) = (rng.below(3), 3 + rng.below(7))
    block = Block { from: row, to: rng.below(3), first: day, length: rng.below(7) }
    match rng.below(12) {
      0..=2 => Step.close(block)
      3 => :open(block)
      4 => :host(row, day, rng.below(3))
      5 | 6 => :export
      7 => :undo
      else => :remove(block)
    }
  })

  run_session(lists, steps, today: 8)
}

// In the other sessions, a van is seldom rebooked for a day that an export has.
test "exports that take turns with rebooked vans keep the rules" (lists: [Lists; 3], seed: u64) {
  set_time_limit(120s)
  var rng = random.new(seed), steps = List<Step>()
  for _ in 0..5 {
    block = Block { from: 0, to: 0, first: rng.below(4), length: rng.below(2) }
    steps.push(:newer_lists(0, :rebooked(block.first)))
    steps.extend([:close(block), :export, :remove(block)])
  }

  run_session(lists, steps)
}
