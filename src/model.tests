// Random sessions at the keyboard, compared with a plain model of the rules that shares no code
// with the program. The model counts days from Monday 4 January 2027.
import io
import random
import time
import extra/term_ui as ui
import ./app { App }
import ./fixtures { jan }
import ./folder
import ./view

with Fs, Disk, FileInfo, FileControl = fixtures.county_disk()

type Offset = Int where 0 <= it < 21
type Length = Int where 0 <= it < 9
type Promise = Int where 1 <= it <= 7

type Row = Int where 0 <= it < 3

// The selection starts at the row `from`, and is stretched to the row `to`.
type Block { from: Row, to: Row, first: Offset, length: Length }

type Step =
  | close(Block)
  | open(Block)
  | remove(Block)
  | widen(Row, Offset)
  | narrow(Row, Offset)
  | undo
  | export
  | restart
  | newer_lists(Row, News)

type News =
  | caught_up  // The lists now have the exported dates.
  | returned
  | renewed(Length)
  | lent(Offset)
  | brought_forward(Length)  // The lists have new dates that are earlier than the exported ones.

type Steps = List<Step> where it.size <= 16
type Dues = List<Offset> where it.size <= 30
type Vans = List<Offset> where 1 <= it.size <= 4

// If `ready` is none, the book comes on the van that `van` picks.
type Hold { ready: Offset?, van: u8, deadline: Offset, promised: Promise }
type Holds = List<Hold> where it.size <= 4
type Lists { dues: Dues, vans: Vans, holds: Holds }

table Site | title: Str  | usual: Str    | days_off: List<Int> {
  eastside | "Eastside"  | "09:00-17:00" | [6]
  mill     | "Mill Road" | "10:00-18:00" | [0, 6]
  hill     | "Hill"      | "09:00-12:00" | [1, 2, 4]
}

type Layer { first: Int, last: Int, is_open: Bool, spread: Int = 1 }
type Request = layer(Layer) | widen(day: Int) | narrow(day: Int)
type Told { dues: List<Int>, vans: List<Int>, deadlines: List<Int> }

// An export's row for a book, a pickup or a van.
type Moved { kind: Text, id: Int, was: Int, now: Int }

// One branch. `told_hours` has an entry for each day that a step can reach.
type Model {
  site: Site,
  holds: List<Hold>,
  told: Told,
  listed: Told,         // what the lists say, which may be from before an export
  first_book: Int = 0,  // the id of the first checkout
  told_hours: List<Text> = [],
  exported: List<Moved> = [],
  requests: List<Request> = [],
  layers: List<Layer> = [],
}

fn Model.new(site: Site, lists: Lists) -> Model {
  told = Told {
    dues: lists.dues.map(day => Int(day)),
    vans: lists.vans.map(day => Int(day)),
    deadlines: lists.holds.map(hold => Int(hold.deadline)),
  }

  var model = Model { site, holds: lists.holds, told, listed: told }
  model.told_hours = model.all_hours()
  model
}

fn Model.is_open(self, day: Int) -> Bool {
  var open = not @site.days_off.has(day.floor_mod(7))
  for layer in @layers {
    if layer.first <= day <= layer.last { open = layer.is_open }
  }

  open
}

fn Model.all_hours(self) -> List<Text> {
  List.filled_by(30, day => {
    if not @is_open(day) { return "closed" }
    if @layers.any(layer => layer.first <= day <= layer.last) {
      "09:00-12:00"
    } else {
      "{@site.usual}"
    }
  })
}

fn Model.first_open(self, day: Int) -> Int {
  if @is_open(day) { day } else { @first_open(day + 1) }
}

fn Model.count_open(self, first: Int, last: Int) -> Int {
  List.filled_by(max(last - first + 1, 0), at => first + at).count(day => @is_open(day))
}

fn Model.delivery(self, day: Int) -> Int {
  @told.vans.filter(run => run >= day and @is_open(run)).min() else @first_open(day)
}

fn Model.deadline(self, at: Int) -> Int {
  run = @told.vans[@holds[at].van % @told.vans.size]
  shelved = @holds[at].ready.map(day => Int(day)) else @delivery(run)
  var day = @told.deadlines[at]
  while not @is_open(day) or @count_open(shelved, day) < @holds[at].promised { day += 1 }
  day
}

// Whether `layer` is a closure with a day in the unbroken closed spell that ends at `reopening`.
fn Model.ends_at(self, layer: Layer, reopening: Int) -> Bool {
  last = min(layer.last, reopening - 1)
  not layer.is_open and layer.first <= last and @count_open(last, reopening - 1) == 0
}

fn Model.spread_at(self, reopening: Int) -> Int {
  @layers.filter(layer => @ends_at(layer, reopening)).map(layer => layer.spread).max() else 1
}

fn Model.ask(edit self, request: Request) {
  @requests.push(request)
  match request {
    :layer(layer) => @layers.push(layer)
    :widen(day) => {
      reopening = @first_open(day)
      newest = @layers.find_last_where(layer => @ends_at(layer, reopening)) else return
      under_cursor = @layers.find_last_where(layer => {
        @ends_at(layer, reopening) and layer.first <= day <= layer.last
      })

      @layers[under_cursor else newest].spread = @spread_at(reopening) + 1
    }
    :narrow(day) => {
      reopening = @first_open(day)
      widest = @spread_at(reopening)
      for at in 0..@layers.size {
        if @ends_at(@layers[at], reopening) and @layers[at].spread == widest and widest > 1 {
          @layers[at].spread -= 1
        }
      }
    }
  }
}

// Starts again, and does everything but add the top layer on these days.
fn Model.remove(edit self, first: Int, last: Int) {
  top = @requests.find_last_where(request => {
    request is :layer(layer) and max(layer.first, first) <= min(layer.last, last)
  })

  @layers.clear()
  for at, request in replace(edit @requests, []) {
    if at != top { @ask(request) }
  }
}

fn Model.take_news(edit self, news: News) {
  match news {
    :caught_up => @listed = @told
    :lent(due) => {
      @told.dues.push(due)
      @listed.dues.push(due)
    }
    :brought_forward(extra) => {
      for at in 0..@told.dues.size {
        latest = @latest_exported("due", @first_book + at) else continue
        @told.dues[at] = latest
        @listed.dues[at] = latest - 1 - extra
      }

      for at in 0..@told.deadlines.size {
        latest = @latest_exported("pickup", at) else continue
        @told.deadlines[at] = latest
        @listed.deadlines[at] = latest - 1 - extra
      }
    }
    :returned | :renewed(_) if @told.dues.is_empty() => {}
    :returned => {
      _ = @told.dues.remove(0)
      _ = @listed.dues.remove(0)
      @first_book += 1
    }
    :renewed(extra) => {
      @told.dues[0] += 1 + extra
      @listed.dues[0] = @told.dues[0]
    }
  }
}

fn Model.rows_for(self, kind: Str, id: Int) -> List<Moved> {
  @exported.filter(row => row.kind == kind and row.id == id)
}

fn Model.latest_exported(self, kind: Str, id: Int) -> Int? {
  @rows_for(kind, id).map(row => row.now).max()
}

fn Model.is_disputed(self, kind: Str, id: Int, listed: Int) -> Bool {
  rows = @rows_for(kind, id)
  rows.any(row => listed < row.now) and not rows.any(row => row.was == listed)
}

// Each van brings three books.
fn Model.returns_on(self, day: Int, dues: [Int]) -> Int {
  dues.count(due => due == day) + 3 * @told.vans.count(run => @delivery(run) == day)
}

fn Model.busiest(self, dues: [Int]) -> Int {
  List.filled_by(100, day => @returns_on(day, dues)).max() else 0
}

fn iso(offset: Int) -> Text { "{time.Date.from_day_number(jan(4 + offset))}" }

// The rows that the next export should have, if `now` is the preview.
fn Model.pending(self, now: Told) -> List<Moved> {
  var rows = List<Moved>()
  for id, day in now.vans {
    kind = if @told.vans.has(day) { "van" } else { "extra_van" }
    rows.push(Moved { kind, id, was: @told.vans[id], now: day })
  }

  for id, day in now.deadlines {
    listed = @listed.deadlines[id]
    was = if @is_disputed("pickup", id, listed) { listed } else { @told.deadlines[id] }
    rows.push(Moved { kind: "pickup", id, was, now: day })
  }

  for at, day in now.dues {
    (id, listed) = (@first_book + at, @listed.dues[at])
    was = if @is_disputed("due", id, listed) { listed } else { @told.dues[at] }
    rows.push(Moved { kind: "due", id, was, now: day })
  }

  rows.filter(row => row.was != row.now)
}

fn Model.export_rows(self, now: Told) -> List<Text> {
  var rows = List<Text>()
  for day, hours in @all_hours() {
    was = @told_hours[day]
    if hours != was { rows.push("hours,{@site.title},{iso(day)},{was},{hours}") }
  }

  rows + @pending(now).map(row => "{row.kind},{@site.title},{row.id},{iso(row.was)},{iso(row.now)}")
}

// Every due date and deadline: its kind, its id, what the list has, and what people were told.
fn Model.borrowers_dates(self) -> List<(Text, Int, Int, Int)> {
  var all = List<(Text, Int, Int, Int)>()
  for at, told in @told.dues { all.push(("due", @first_book + at, @listed.dues[at], told)) }
  for at, told in @told.deadlines { all.push(("pickup", at, @listed.deadlines[at], told)) }
  all
}

fn Model.dispute_count(self) -> Int {
  @borrowers_dates().count(((kind, id, listed, _)) => @is_disputed(kind, id, listed))
}

fn write_lists(models: [Model]) {
  var hours = "branch,mon,tue,wed,thu,fri,sat,sun\n"
  var checkouts = "id,branch,due\n", vans = "id,branch,date,returns\n"
  var pickups = "id,branch,ready,van,deadline,open_days\n"
  for model in models {
    (site, dates) = (model.site, model.listed)
    week = List.filled_by(7, day => if site.days_off.has(day) { "closed" } else { site.usual })
    hours.add("{site.title},{week.join(",")}\n")
    for at, due in dates.dues {
      checkouts.add("{model.first_book + at},{site.title},{iso(due)}\n")
    }

    for at, run in dates.vans { vans.add("{at},{site.title},{iso(run)},3\n") }
    for at, hold in model.holds {
      arrival = if hold.ready is some(day) {
        "{iso(day)},"
      } else {
        ",{hold.van % dates.vans.size}"
      }

      pickups.add("{at},{site.title},{arrival},{iso(dates.deadlines[at])},{hold.promised}\n")
    }
  }

  Fs.write_file("county/hours.csv", hours)
  Fs.write_file("county/checkouts.csv", checkouts)
  Fs.write_file("county/vans.csv", vans)
  Fs.write_file("county/pickups.csv", pickups)
}

fn start() -> App { App.new(folder.load("county"), jan(4)) }

fn press(edit state: App, row: Int, day: Int, keys: Str) {
  state.clear_selection()
  state.move(rows: row - state.cursor.row, columns: jan(4 + day) - state.cursor.day)
  var session = ui.Session.new((80, 24))
  session.send_keys(keys)
  _ = session.render((edit provider) => with ui.View = edit provider {
    view.show(edit state, "county")
  })
}

fn press_on(edit state: App, block: Block, keys: Str) {
  vertical = if block.to < block.from { "\x1b[A" } else { "\x1b[B" }
  stretch = vertical.repeat((block.to - block.from).abs()) + "\x1b[C".repeat(block.length)
  press(edit state, block.from, block.first, " " + stretch + keys)
}

fn shown(state: App, site: Site) -> Told {
  dates = state.branches[Int(site)].dates
  Told {
    dues: dates.dues.map(day => day - jan(4)),
    vans: dates.deliveries.map(day => day - jan(4)),
    deadlines: dates.deadlines.map(day => day - jan(4)),
  }
}

fn all_shown(state: App) -> List<Told> { Site.all.map(site => shown(state, site)) }

// If a list has my date earlier than I was told, some export, past or pending, takes it from that
// listed date to a later one.
fn check_corrected(model: Model, state: App) {
  pending = state.branches[Int(model.site)].changes.filter_map(change => {
    :move(moved) = change else return none
    id = moved.id.to_int() else panic("the model's ids are numbers")
    Moved { kind: moved.kind.name, id, was: moved.was - jan(4), now: moved.now - jan(4) }
  })

  rows = model.exported + pending
  for (kind, id, listed, told) in model.borrowers_dates() {
    if listed < told {
      expect rows.any(row => (row.kind, row.id, row.was) == (kind, id, listed) and row.now > listed)
    }
  }

  expect pending == model.pending(shown(state, model.site))
}

fn check(model: Model, state: App) {
  check_corrected(model, state)
  now = shown(state, model.site)
  expect now.vans == model.told.vans.map(run => model.delivery(run))
  expect now.deadlines == List.filled_by(model.holds.size, at => model.deadline(at))
  expect now.dues.size == model.told.dues.size
  for at, was in model.told.dues {
    allowed = if model.is_open(was) { 1 } else { model.spread_at(model.first_open(was)) }
    expect model.is_open(now.dues[at]) and 1 <= model.count_open(was, now.dues[at]) <= allowed

    // No day that the book may go to would still be quieter with it.
    here = model.returns_on(now.dues[at], now.dues)
    var choice = was - 1
    for _ in 0..allowed {
      choice = model.first_open(choice + 1)
      expect model.returns_on(choice, now.dues) + 1 >= here
    }
  }

  expect model.busiest(now.dues) <= model.busiest(model.told.dues.map(due => model.first_open(due)))
  branch = state.branches[Int(model.site)]
  for day in 0..35 {
    if model.is_open(day) {
      expect branch.calendar.spread_at(jan(4 + day)) == model.spread_at(day)
    }
  }

  for day in 0..100 {
    expect branch.pile_on(jan(4 + day)).total() == model.returns_on(day, now.dues)
  }
}

// The program, and beside it a model of each branch.
type Trial { state: App, models: List<Model>, history: List<List<Model>> = [] }

fn Trial.new(lists: [Lists; 3]) -> Trial {
  run_as_written()
  models = Site.all.map(site => Model.new(site, lists[Int(site)]))
  write_lists(models)
  Trial { state: start(), models }
}

fn Trial.check(self) {
  for model in @models { check(model, @state) }

  // A restart at any moment would show the same.
  restarted = start()
  for row, branch in restarted.branches {
    running = @state.branches[row]
    expect branch.calendar == running.calendar and branch.dates == running.dates
    expect branch.changes == running.changes
  }

  disputed = @models.sum(model => model.dispute_count())
  if disputed == 0 {
    expect restarted.notice is none
  } else {
    expect restarted.notice is some(:warning(text))
      and text.starts_with("The lists bring {disputed} exported")
  }
}

fn Trial.export(edit self) {
  now = all_shown(@state)
  rows = @models.flat_map(model => model.export_rows(now[Int(model.site)]))
  expect @state.change_count() == rows.size
  if rows.is_empty() { return }

  press(edit @state, 0, 0, "ey")
  text = io.read_text("county/exports/changes-{@state.last_export.zero_pad(4)}.csv")
  expect text.lines()[1..].join("\n") == rows.join("\n")
  expect all_shown(@state) == now and @state.change_count() == 0
  @history.clear()
  for edit model in @models {
    model.exported += model.pending(now[Int(model.site)])
    model.told = now[Int(model.site)]
    model.told_hours = model.all_hours()
  }
}

fn Trial.add_layer(edit self, block: Block, is_open: Bool) {
  keys = if is_open { "h9-12\r" } else { "c" }

  // Taking a layer straight off again has to leave no trace.
  before = all_shown(@state)
  press_on(edit @state, block, keys)
  press_on(edit @state, block, "x")
  expect all_shown(@state) == before

  press(edit @state, 0, 0, "u")
  @history.push(@models)
  layer = Layer { first: block.first, last: block.first + block.length, is_open }
  for row in min(block.from, block.to)..=max(block.from, block.to) {
    @models[row].ask(:layer(layer))
  }
}

fn Trial.remove_layer(edit self, block: Block) {
  press_on(edit @state, block, "x")
  before = @models
  for row in min(block.from, block.to)..=max(block.from, block.to) {
    @models[row].remove(block.first, block.first + block.length)
  }

  if @models != before { @history.push(before) }
}

fn Trial.change_spread(edit self, row: Row, day: Int, key: Str, request: Request) {
  press(edit @state, row, day, key)
  before = @models
  @models[row].ask(request)
  if @models[row].layers != before[row].layers { @history.push(before) }
}

fn Trial.busiest(self, row: Row) -> Int { @models[row].busiest(all_shown(@state)[row].dues) }

fn Trial.restart(edit self) {
  @state = start()
  @history.clear()
}

fn Trial.take_step(edit self, step: Step) {
  match step {
    :close(block) => @add_layer(block, false)
    :open(block) => @add_layer(block, true)
    :remove(block) => @remove_layer(block)
    :widen(row, day) => {
      before = @busiest(row)
      @change_spread(row, day, "+", :widen(day))
      expect @busiest(row) <= before
    }
    :narrow(row, day) => @change_spread(row, day, "-", :narrow(day))
    :undo => {
      press(edit @state, 0, 0, "u")
      if @history.pop() is some(earlier) { @models = earlier }
    }
    :export => @export()
    :restart => @restart()
    :newer_lists(row, news) => {
      @models[row].take_news(news)
      write_lists(@models)
      @restart()
    }
  }
}

fn run_session(lists: [Lists; 3], steps: [Step]) {
  var trial = Trial.new(lists)
  trial.check()
  for step in steps {
    trial.take_step(step)
    trial.check()
  }
}

test "any session keeps the rules" (lists: [Lists; 3], steps: Steps) { run_session(lists, steps) }

// Generated steps are few and far apart. These are all around one weekend, so that closures meet.
fn crowded_step(edit rng: random.Rng) -> Step {
  (row, day) = (rng.below(2), 3 + rng.below(7))
  block = Block { from: row, to: rng.below(3), first: day, length: rng.below(3) }
  news: [News; 5] = [
    :caught_up,
    :returned,
    :renewed(block.length),
    :lent(day),
    :brought_forward(block.length),
  ]
  match rng.below(24) {
    0..=4 => :close(block)
    5 | 6 => :open(block)
    7..=10 => :remove(block)
    11..=16 => :widen(row, day)
    17..=19 => :narrow(row, day)
    20 => :undo
    21 => :export
    22 => :restart
    else => :newer_lists(row, news[rng.below(5)])
  }
}

test "a long and crowded session keeps the rules" (lists: [Lists; 3], seed: u64) {
  set_time_limit(120s)
  var rng = random.new(seed)
  run_session(lists, List.filled_by(40, _ => crowded_step(edit rng)))
}

// In the other sessions, a newer list seldom comes between two exports.
test "exports that take turns with lists that lose their dates keep the rules" (
  lists: [Lists; 3],
  seed: u64,
) {
  set_time_limit(120s)
  var rng = random.new(seed), steps = List<Step>()
  for _ in 0..4 {
    block = Block { from: 0, to: 2, first: rng.below(15), length: rng.below(6) }
    steps.extend([:close(block), crowded_step(edit rng), :export])
    steps.push(:newer_lists(rng.below(2), :brought_forward(rng.below(6))))
    steps.push(crowded_step(edit rng))
  }

  run_session(lists, steps)
}
