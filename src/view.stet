// What the screen shows, and what each key does.
import extra/term_ui as ui
import extra/tui { Style }
import ./app { App }
import ./calendar { Exception }
import ./change_list
import ./changes
import ./chart
import ./county
import ./days
import ./grid
import ./help
import ./hours
import ./saving

const warning_style = Style { color: :red, bold: true }
const max_host_rows = 10  // A longer list of hosts scrolls.

// This runs again after every key, so the plan only changes inside a handler.
pub fn show(edit state: App, folder: Path) {
  if state.saving is :edited { saving.save_exceptions(folder, edit state) }
  ui.intercept_keys(_ => {
    state.notice = none
    false
  })

  title_line(state)
  match state.screen {
    :grid | :asking_hours(_) | :choosing_host(_) | :confirming_export => grid_screen(edit state)
    :changes(selected) => change_list.show(edit state, selected)
    :help => help.show(edit state)
  }

  if ui.is_pressed(:char('e'), help: "export") { ask_to_export(edit state) }
  if ui.is_pressed(:char('q'), help: "quit") { ui.quit() }
  status_line(state)
  ui.key_help()
  if state.screen is :asking_hours(_) { hours_dialog(edit state) }
  if state.screen is :choosing_host(selected) { host_dialog(edit state, selected) }
  if state.screen is :confirming_export { export_dialog(edit state, folder) }
}

fn title_line(state: App) {
  ui.row(gap: 2, () => {
    ui.label("Library closures and due dates", style: Style { bold: true })
    ui.label("? help", style: Style { dim: true })
    ui.spacer()
    ui.label("{state.change_count().with_noun("change", "changes")} to export")
  })
}

fn grid_screen(edit state: App) {
  ui.with_size((_, rows) => {
    grid.show(edit state, rows / 2)
    ui.separator()
    day_details(state)
    ui.label("Moving at this branch: {changes.summary(state.current().changes)}")
    hosting_line(state)
    ui.separator()
    chart.show(state.current(), state.cursor.day)
  })

  handle_movement(edit state)
  handle_edits(edit state)
  if ui.is_pressed(:char('l'), help: "list") { state.screen = :changes(0) }
  if ui.is_pressed(:char('?')) { state.screen = :help }
}

fn handle_movement(edit state: App) {
  if ui.is_pressed(:up) { state.move(rows: -1) }
  if ui.is_pressed(:down) { state.move(rows: 1) }
  if ui.is_pressed(:left) { state.move(columns: -1) }
  if ui.is_pressed(:right) { state.move(columns: 1) }
  if ui.is_pressed(:page_up) or ui.is_pressed(:char('[')) { state.move(columns: -7) }
  if ui.is_pressed(:page_down) or ui.is_pressed(:char(']')) { state.move(columns: 7) }
}

fn handle_edits(edit state: App) {
  if ui.is_pressed(:char(' '), help: "select") { state.toggle_selection() }
  if ui.is_pressed(:char('a')) { state.select_all_branches() }
  if ui.is_pressed(:escape) { state.clear_selection() }
  if ui.is_pressed(:char('c'), help: "close") { state.set_hours(:closed) }
  if ui.is_pressed(:char('h'), help: "hours") { state.screen = :asking_hours("") }
  if ui.is_pressed(:char('n')) { state.ask_for_host() }
  if ui.is_pressed(:char('x'), help: "remove") { state.remove_exception() }
  if ui.is_pressed(:char('+'), help: "spread") or ui.is_pressed(:char('=')) {
    state.change_spread(:widen)
  }

  if ui.is_pressed(:char('-')) { state.change_spread(:narrow) }
  if ui.is_pressed(:char('u')) { state.undo() }
}

fn day_details(state: App) {
  (branch, day) = (state.current(), state.cursor.day)
  (actual, usual) = (branch.calendar.hours_on(day), branch.calendar.usual_hours(day))
  aside = if actual == usual { "" } else { " (usually {usual})" }
  ui.label("{branch.name}, {days.long(day)}: {actual}{aside}")

  // The top layer comes first.
  layers = branch.calendar.exceptions.filter(layer => layer.covers(day)).reversed()
  if not layers.is_empty() {
    ui.text("Exception: {layers.map(describe).join(", over ")}", style: Style { dim: true })
  }
}

fn describe(layer: Exception) -> Text {
  host = if layer.host is some(name) { " (hosted by {name})" } else { "" }
  "{layer.hours} {days.range(layer.first, layer.last)}{host}"
}

fn hosting_line(state: App) {
  (outgoing, incoming) = (state.current().sent_count(), state.incoming_count())
  staying = state.current().dates.places.count(place => place is :stays_for_id)
  var parts = List<Text>()
  if outgoing > 0 { parts.push("{outgoing.with_noun("book", "books")} to send") }
  if incoming > 0 {
    parts.push("{incoming.with_noun("book", "books")} to receive")
  }

  if staying > 0 {
    parts.push(
      staying.with_noun("book stays because of its id", "books stay because of their ids")
        + ", which another branch lists too"
    )
  }

  if not parts.is_empty() { ui.text("Hosting: {parts.join(", ")}") }
}

fn status_line(state: App) {
  if state.saving is :failed(reason) { ui.text("Not saved: {reason}", style: warning_style) }
  match state.notice {
    some(:done(text)) => ui.text(text, style: Style { color: :green })
    some(:warning(text)) => ui.text(text, style: warning_style)
    none if state.anchor is none => ui.label("")
    none => ui.label("Selected {selection_text(state)}", style: Style { color: :cyan })
  }
}

fn selection_text(state: App) -> Text {
  selection = state.selection()
  count = selection.bottom - selection.top + 1
  who = if count == 1 { state.current().name } else { "{count} branches" }
  "{who}, {days.range(selection.first, selection.last)}"
}

fn hours_dialog(edit state: App) {
  ui.dialog("hours", "Opening hours", width: :fixed(60), () => {
    ui.text(selection_text(state))
    if state.selects_closed_day() {
      ui.text("This includes closed days, which will open.", style: Style { color: :yellow })
    }

    :asking_hours(typed) = edit state.screen else return
    is_entered = ui.text_input("hours", edit typed, placeholder: "such as 10-14 or 9:30-17")
    if is_entered { enter_hours(edit state, hours.parse(typed)) }
    if ui.is_pressed(:escape, help: "cancel") { state.screen = :grid }
    ui.key_help()
  })
}

fn enter_hours(edit state: App, entered: hours.Hours?) {
  if entered is some(new_hours) {
    state.screen = :grid
    state.set_hours(new_hours)
  } else {
    state.notice = :warning("Type 24-hour times such as 9:30-17, or closed.")
  }
}

fn host_dialog(edit state: App, selected: Size) {
  closure = state.closure() else panic("the dialog only opens on a closure")
  choices = state.host_choices()
  ui.dialog("host", "Host for reserved books", width: :fixed(60), () => {
    ui.text("{state.current().name}, closed {days.range(closure.first, closure.last)}")
    height = ui.Length.fixed(min(choices.size, max_host_rows))
    chosen = ui.list(
      "hosts",
      choices.size,
      selected,
      height: height,
      at => ui.label(choices[at] else "No host"),
    )
    state.screen = :choosing_host(chosen)
    if ui.is_pressed(:enter, help: "choose") {
      state.screen = :grid
      state.choose_host(chosen)
    }

    if ui.is_pressed(:escape, help: "cancel") { state.screen = :grid }
    ui.key_help()
  })
}

fn ask_to_export(edit state: App) {
  if state.change_count() == 0 {
    state.notice = :warning("There's nothing to export.")
  } else {
    state.screen = :confirming_export
  }
}

fn export_dialog(edit state: App, folder: Path) {
  title = "Export {state.change_count().with_noun("change", "changes")}?"
  ui.dialog("export", title, width: :fixed(60), gap: 1, () => {
    ui.text("Exported dates are final. If you remove a closure afterwards, they won't move back.")
    if county.has_transfers(state.branches) {
      ui.text("Books that are sent will stay with their host.")
    }

    own_changes = state.current().changes.size.with_noun("change", "changes")
    ui.text("b exports only {state.current().name}: {own_changes}.")
    if ui.is_pressed(:char('y'), help: "export all") {
      state.screen = :grid
      saving.export(folder, edit state)
    }

    if ui.is_pressed(:char('b'), help: "export branch") {
      state.screen = :grid
      saving.export_branch(folder, edit state)
    }

    if ui.is_pressed(:escape, help: "cancel") or ui.is_pressed(:char('n')) { state.screen = :grid }
    ui.key_help()
  })
}
