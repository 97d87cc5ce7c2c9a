// Random sessions at the keyboard, compared with a plain model of the rules that shares no code
// with the program. The model counts days from Monday 4 January 2027.
import io
import time
import extra/term_ui as ui
import ./app { App }
import ./fixtures { jan }
import ./folder
import ./view

with Fs, Disk, FileInfo, FileControl = fixtures.county_disk()

type Offset = Int where 0 <= it < 21
type Length = Int where 0 <= it < 9
type Promise = Int where 1 <= it <= 7

type Step =
  | close(Offset, Length)
  | open(Offset, Length)
  | remove(Offset)
  | spread(Offset)
  | export
  | restart

type Steps = List<Step> where it.size <= 16
type Dues = List<Offset> where it.size <= 30
type Vans = List<Offset> where 1 <= it.size <= 4

// If `ready` is none, the book comes on the first van.
type Hold { ready: Offset?, deadline: Offset, promised: Promise }
type Holds = List<Hold> where it.size <= 4

type Layer { first: Int, last: Int, is_open: Bool, spread: Int = 1 }
type Told { dues: List<Int>, vans: List<Int>, deadlines: List<Int> }
type Model { holds: List<Hold>, told: Told, layers: List<Layer> = [] }

fn Model.is_open(self, day: Int) -> Bool {
  var open = day.floor_mod(7) != 6
  for layer in @layers {
    if layer.first <= day <= layer.last { open = layer.is_open }
  }

  open
}

fn Model.first_open(self, day: Int) -> Int {
  if @is_open(day) { day } else { @first_open(day + 1) }
}

fn Model.count_open(self, first: Int, last: Int) -> Int {
  List.filled_by(max(last - first + 1, 0), at => first + at).count(day => @is_open(day))
}

fn Model.delivery(self, day: Int) -> Int {
  @told.vans.filter(run => run >= day and @is_open(run)).min() else @first_open(day)
}

fn Model.deadline(self, at: Int) -> Int {
  shelved = @holds[at].ready.map(day => Int(day)) else @delivery(@told.vans[0])
  var day = @told.deadlines[at]
  while not @is_open(day) or @count_open(shelved, day) < @holds[at].promised { day += 1 }
  day
}

// Whether `layer` is a closure with a day in the unbroken closed spell that ends at `reopening`.
fn Model.ends_at(self, layer: Layer, reopening: Int) -> Bool {
  last = min(layer.last, reopening - 1)
  not layer.is_open and layer.first <= last and @count_open(last, reopening - 1) == 0
}

fn Model.spread_at(self, reopening: Int) -> Int {
  @layers.filter(layer => @ends_at(layer, reopening)).map(layer => layer.spread).max() else 1
}

// Each van brings three books.
fn Model.returns_on(self, day: Int, dues: [Int]) -> Int {
  dues.count(due => due == day) + 3 * @told.vans.count(run => @delivery(run) == day)
}

fn Model.busiest(self, dues: [Int]) -> Int {
  List.filled_by(100, day => @returns_on(day, dues)).max() else 0
}

fn iso(offset: Int) -> Text { "{time.Date.from_day_number(jan(4 + offset))}" }

fn Model.write_lists(self) {
  var checkouts = "id,branch,due\n", vans = "id,branch,date,returns\n"
  var pickups = "id,branch,ready,van,deadline,open_days\n"
  for at, due in @told.dues { checkouts.add("{at},Eastside,{iso(due)}\n") }
  for at, run in @told.vans { vans.add("{at},Eastside,{iso(run)},3\n") }
  for at, hold in @holds {
    arrival = if hold.ready is some(day) { "{iso(day)}," } else { ",0" }
    pickups.add("{at},Eastside,{arrival},{iso(hold.deadline)},{hold.promised}\n")
  }

  Fs.write_file("county/checkouts.csv", checkouts)
  Fs.write_file("county/vans.csv", vans)
  Fs.write_file("county/pickups.csv", pickups)
}

fn start() -> App { App.new(folder.load("county"), jan(4)) }

fn press(edit state: App, day: Int, keys: Str) {
  state.move(columns: jan(4 + day) - state.cursor.day)
  var session = ui.Session.new((80, 24))
  session.send_keys(keys)
  _ = session.render((edit provider) => with ui.View = edit provider {
    view.show(edit state, "county")
  })
}

fn shown(state: App) -> Told {
  dates = state.current().dates
  Told {
    dues: dates.dues.map(day => day - jan(4)),
    vans: dates.deliveries.map(day => day - jan(4)),
    deadlines: dates.deadlines.map(day => day - jan(4)),
  }
}

fn check(model: Model, state: App) {
  now = shown(state)
  expect now.vans == model.told.vans.map(run => model.delivery(run))
  expect now.deadlines == List.filled_by(model.holds.size, at => model.deadline(at))
  expect now.dues.size == model.told.dues.size
  for at, was in model.told.dues {
    allowed = if model.is_open(was) { 1 } else { model.spread_at(model.first_open(was)) }
    expect model.is_open(now.dues[at]) and 1 <= model.count_open(was, now.dues[at]) <= allowed
  }

  expect model.busiest(now.dues) <= model.busiest(model.told.dues.map(due => model.first_open(due)))
  for day in 0..100 {
    expect state.current().pile_on(jan(4 + day)).total() == model.returns_on(day, now.dues)
  }
}

fn moved_rows(kind: Str, was: [Int], now: [Int]) -> List<Text> {
  var rows = List<Text>()
  for at, day in was {
    if now[at] != day { rows.push("{kind},Eastside,{at},{iso(day)},{iso(now[at])}") }
  }

  rows
}

fn check_export(edit model: Model, edit state: App) {
  if state.change_count() == 0 {
    expect shown(state) == model.told
    return
  }

  now = shown(state)
  press(edit state, 0, "ey")
  lines = io.read_text("county/exports/changes-{state.last_export.zero_pad(4)}.csv").lines()
  moves = lines[1..].filter(line => not line.starts_with("hours,"))
  expect moves.map(line => line.replace("extra_van", "van"))
    == moved_rows("van", model.told.vans, now.vans)
      + moved_rows("pickup", model.told.deadlines, now.deadlines)
      + moved_rows("due", model.told.dues, now.dues)
  expect shown(state) == now and state.change_count() == 0
  model.told = now
}

fn add_layer(edit model: Model, edit state: App, first: Int, length: Int, is_open: Bool) {
  keys = " " + "\x1b[C".repeat(length) + if is_open { "h9-12\r" } else { "c" }

  // Taking a layer straight off again has to leave no trace.
  before = shown(state)
  press(edit state, first, keys + "x")
  expect shown(state) == before

  press(edit state, first, keys)
  model.layers.push(Layer { first, last: first + length, is_open })
}

fn take_step(edit model: Model, edit state: App, step: Step) {
  match step {
    :close(first, length) => add_layer(edit model, edit state, first, length, false)
    :open(first, length) => add_layer(edit model, edit state, first, length, true)
    :remove(day) => {
      press(edit state, day, "x")
      top = model.layers.find_last_where(layer => layer.first <= day <= layer.last) else return
      _ = model.layers.remove(top)
    }
    :spread(day) => {
      press(edit state, day, "+")
      reopening = model.first_open(day)
      spread = model.spread_at(reopening) + 1
      newest = model.layers.find_last_where(layer => model.ends_at(layer, reopening)) else return
      under_cursor = model.layers.find_last_where(layer => {
        model.ends_at(layer, reopening) and layer.first <= day <= layer.last
      })

      model.layers[under_cursor else newest].spread = spread
    }
    :export => check_export(edit model, edit state)
    :restart => {
      restarted = start()
      expect restarted.current().changes == state.current().changes
      state = restarted
    }
  }
}

test "any session keeps the rules" (dues: Dues, vans: Vans, holds: Holds, steps: Steps) {
  run_as_written()
  told = Told {
    dues: dues.map(day => Int(day)),
    vans: vans.map(day => Int(day)),
    deadlines: holds.map(hold => Int(hold.deadline)),
  }

  var model = Model { holds, told }
  model.write_lists()

  var state = start()
  check(model, state)
  for step in steps {
    take_step(edit model, edit state, step)
    check(model, state)
  }
}
