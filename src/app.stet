// The state of the interface, and what the supervisor can do to it. There are no ports here.
import ./branch { Branch, Branches }
import ./calendar { Direction, Exception }
import ./county { County, Scope }
import ./days { Day }
import ./drafts
import ./hours { Hours }
import ./plan { Plan }
import ./records
import ./reopening { Removal }
import ./sources { Sources }

// A place in the grid. `row` is a position in the list of branches.
pub data Cell { row: Size, day: Day }

// A block of cells, including those on its edges.
pub data Selection { top: Size, bottom: Size, first: Day, last: Day }

pub fn Selection.has(self, cell: Cell) -> Bool {
  @top <= cell.row <= @bottom and @first <= cell.day <= @last
}

// A message that stays until the next key.
pub type Notice = done(Text) | warning(Text)

pub type Screen =
  | grid
  | asking_hours(typed: Text)
  | choosing_host(selected: Size)  // a position in `host_choices`
  | changes(selected: Size)
  | confirming_export
  | help

// Whether the exceptions are on disk.
pub type Saving = saved | edited | failed(reason: Text)

pub type App {
  pub readonly branches: Branches,
  pub readonly last_export: Int,
  pub sources: Sources,
  pub readonly today: Day,
  pub readonly cursor: Cell,
  // The cell in the top left corner of the screen.
  pub readonly corner: Cell,
  // Where the selection began. Without one, it's just the cursor.
  pub readonly anchor: Cell? = none,
  pub screen: Screen = :grid,
  pub notice: Notice? = none,
  pub readonly saving: Saving = :saved,
  // The branches as they were before each edit, for undo.
  history: List<Frozen<Branches>> = [],
}
  // Whatever changes a plan asks for it to be saved.
  claim every method {
    @saving is :edited or have_same_plans(@branches, old @branches)
  }

  // A sent book's dates always follow its host's hours as they are now.
  claim county.are_in_step(@branches)
  claim every past in @history { county.are_in_step(past.value) }

  // A transfer names its host, so a name has to mean one branch.
  claim county.has_unique_names(@branches)
  claim every past in @history { county.has_unique_names(past.value) }

  // Nothing loses, repeats or reorders reserved books, anywhere in the county.
  claim records.are_in_order(county.lists_of(@branches))
  claim every method { county.have_same_books(@branches, old @branches) }

  // Nothing, even undo, takes back a date or a transfer that people have been told of.
  claim every past in @history { have_same_lists(past.value, @branches) }
  claim every method { county.takes_nothing_back(@branches, old @branches) }

spec fn have_same_lists(these: Branches, those: Branches) -> Bool {
  these.size == those.size
    and every row in 0..these.size { identical(these[row].lists, those[row].lists) }
}

spec fn have_same_plans(these: Branches, those: Branches) -> Bool {
  these.size == those.size and every row in 0..these.size { these[row].plan == those[row].plan }
}

pub fn App.new(take county: County, today: Day) -> App {
  start = Cell { row: 0, day: today }
  notice = warn_of_disputes(county.branches)
  App {
    branches: county.branches,
    last_export: county.last_export,
    sources: county.sources,
    today,
    cursor: start,
    corner: start,
    notice,
  }
}

fn warn_of_disputes(branches: Branches) -> Notice? {
  first = try branches.first_where(branch => not branch.lists.disputed_ids().is_empty())
  count = branches.sum(branch => branch.lists.disputed_ids().size)
  :warning(
    "The lists bring {count.with_noun("exported date", "exported dates")} forward, "
      + "starting with {first.lists.disputed_ids()[0]} at {first.name}. "
      + "The next export corrects {if count == 1 { "it" } else { "them" }}."
  )
}

pub fn App.current(self) -> read Branch { @branches[@cursor.row].value }

pub fn App.change_count(self) -> Size { @branches.sum(branch => branch.changes.size) }

// How many books the other branches will send to the cursor's.
pub fn App.incoming_count(self) -> Size {
  name = @current().name
  @branches.sum(
    branch => branch.dates.places.count(place => place is :sent(transfer) and transfer.to == name)
  )
}

// The cursor stops at the edges of the grid.
pub fn App.move(edit self, rows: Int = 0, columns: Int = 0) {
  @cursor = Cell {
    row: (@cursor.row + rows).clamp(0, @branches.size - 1),
    day: (@cursor.day + columns).clamp(days.earliest, days.latest),
  }
}

// Scrolls as little as it can to have the cursor in a grid of this size.
pub fn App.scroll_to_cursor(edit self, rows: Int, columns: Int) {
  require rows >= 1, columns >= 1

  @corner = Cell {
    row: @corner.row.clamp(@cursor.row - rows + 1, @cursor.row),
    day: @corner.day.clamp(@cursor.day - columns + 1, @cursor.day),
  }
}

pub fn App.selection(self) -> Selection {
  start = @anchor else @cursor
  Selection {
    top: min(start.row, @cursor.row),
    bottom: max(start.row, @cursor.row),
    first: min(start.day, @cursor.day),
    last: max(start.day, @cursor.day),
  }
}

// Whether new hours for the selection would open a branch on a day when it's now closed.
pub fn App.selects_closed_day(self) -> Bool {
  Selection { top, bottom, first, last } = @selection()
  for branch in @branches[top..=bottom] {
    for day in first..=last {
      if not branch.calendar.is_open(day) { return true }
    }
  }

  false
}

pub fn App.toggle_selection(edit self) {
  @anchor = if @anchor is none { @cursor } else { none }
}

pub fn App.clear_selection(edit self) { @anchor = none }

// Stretches the selected days over every branch, as for a holiday.
pub fn App.select_all_branches(edit self) {
  @anchor = Cell { row: @branches.size - 1, day: (@anchor else @cursor).day }
  @cursor.row = 0
}

// Gives each selected branch an exception for the selected days.
pub fn App.set_hours(edit self, new_hours: Hours) {
  Selection { top, bottom, first, last } = @selection()
  added = Exception { first, last, hours: new_hours }
  @revise(county.plans_after(@branches, top, bottom, :add(:layer(added))))
}

// Takes one layer off each selected branch, or ends it yesterday if the branch is reopening early.
pub fn App.remove_exception(edit self) {
  // Reopening early never opens a past day that people were told was closed.
  claim if (old @cursor).day >= old @today {
    every row, was in old @branches {
      every day, told in was.lists.announced {
        if day < old @today and told is :closed and not was.calendar.is_open(day) {
          not @branches[row].calendar.is_open(day)
        }
      }
    }
  }

  Selection { top, bottom, first, last } = @selection()
  removals = List.filled_by(@branches.size, row => {
    if not top <= row <= bottom { return Removal.nothing }
    reopening.removal(@branches[row].value, first, last, @cursor.day, @today)
  })

  if removals.all(removal => removal is :nothing) {
    @notice = :warning("There's no exception here to remove.")
    return
  }

  @notice = reopening.notice(@branches, removals, @today).map(text => Notice.done(text))
  if removals.all(removal => removal.plan() is none) {
    @clear_selection()
  } else {
    @revise(List.filled_by(@branches.size, row => removals[row].plan() else @branches[row].plan))
  }
}

// Returns the top exception under the cursor, if it's a closure.
pub fn App.closure(self) -> Exception? {
  calendar = @current().calendar
  top = calendar.exceptions[try calendar.top_exception(@cursor.day, @cursor.day)]
  if top.hours is :closed { top } else { none }
}

// No host comes first, and then the other branches.
pub fn App.host_choices(self) -> List<Text?> {
  var choices: List<Text?> = [none]
  for row, branch in @branches {
    if row != @cursor.row { choices.push(branch.name) }
  }

  choices
}

pub fn App.ask_for_host(edit self) {
  closure = @closure() else {
    @notice = :warning("Move to a closure to choose a host for its reserved books.")
    return
  }

  @screen =
    :choosing_host(@host_choices().find(closure.host) else panic("a host is another branch"))
}

// Gives the closure under the cursor one of the `host_choices`.
pub fn App.choose_host(edit self, choice: Size) {
  host = @host_choices()[choice]
  closure = @closure() else panic("the dialog only opens on a closure")
  if host == "" {
    // In exceptions.csv, a blank means that there's no host.
    @notice = :warning("A branch needs a name to be a host.")
  } else if host != closure.host {
    Cell { row, day } = @cursor
    @revise(county.plans_after(@branches, row, row, :alter(day, day, :host(host))))
  }
}

// Spreads the returns of the closure at the cursor over more open days, or fewer.
pub fn App.change_spread(edit self, direction: Direction) {
  Cell { row, day } = @cursor
  plans = county.plans_after(@branches, row, row, :add(:spread(day, direction)))
  calendar = @current().calendar
  reopening = calendar.reopening_from(day) else {
    @notice = :warning("Move to a closure, or its reopening day, to spread its returns.")
    @revise(plans, is_idle: true)
    return
  }

  if direction is :narrow and calendar.spread_at(reopening) == 1 {
    @revise(plans, is_idle: true)
    return
  }

  @revise(plans)
  since = calendar.closed_since(reopening)
  if not @current().lists.checkouts.any(checkout => since <= checkout.due < reopening) {
    @notice = :warning("No due dates are left to spread here. Exported ones stay where they are.")
  }
}

pub fn App.undo(edit self) {
  earlier = @history.pop() else {
    @notice = :warning("There's nothing to undo.")
    return
  }

  @branches = earlier.value
  @saving = :edited
}

// `problem` is why the exceptions couldn't be saved, or none if they were.
pub fn App.record_save(edit self, take problem: Text?) {
  @saving = if problem is some(reason) { :failed(reason) } else { :saved }
}

// Returns why the cursor's branch can't be exported by itself, or none if it can.
pub fn App.branch_export_problem(self) -> Text? {
  branch = @current()
  if branch.changes.is_empty() { return "{branch.name} has nothing to export." }
  book = try drafts.first_dependent(branch, @branches)
  "Nothing was exported, because {book.id} at {branch.name} depends on a draft closure at "
    + "{book.host}. Export {book.host} first, remove that closure, or export everything with y."
}

// Undo can't go back past an export, since that would bring dates forward.
pub fn App.record_export(edit self, scope: Scope) {
  claim county.are_told(@branches, old @branches, scope)
  claim county.leaves_others_pending(@branches, old @branches, scope)

  @branches = county.after_export(@branches, scope)
  @last_export += 1
  @history.clear()
}

// Every edit reaches the county here. It gives each branch its plan as one step that can be undone,
// or else changes none of them.
//
// An idle edit is a + or - that does nothing, so it isn't a step and leaves the selection. It still
// goes in the plan, since it may have done something but for an exception that's later removed.
fn App.revise(edit self, plans: [Plan], is_idle: Bool = false) {
  claim (@notice is some(:warning(_)) and identical(@branches, old @branches))
    or county.have_plans(@branches, old @branches, plans)

  revised = county.with_plans(@branches, plans) catch e {
    @notice = :warning("Nothing was changed, because {e.message()}.")
    return
  }

  before = replace(edit @branches, revised)
  @saving = :edited
  if is_idle { return }
  @history.push(Frozen.of(before))
  @anchor = none
}
