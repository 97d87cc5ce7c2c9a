// What the screen shows, and what each key does.
import extra/term_ui as ui
import extra/tui { Style }
import ./app { App }
import ./days
import ./grid

// This runs again after every key, so the plan only changes inside a handler.
pub fn show(edit state: App) {
  ui.label("Library closures and due dates", style: Style { bold: true })
  ui.with_size((_, rows) => {
    grid.show(edit state, min(grid.full_height(state), rows / 2))
    ui.separator()
    day_details(state)
  })

  handle_movement(edit state)
  if ui.is_pressed(:char('q'), help: "quit") { ui.quit() }
  ui.key_help()
}

fn handle_movement(edit state: App) {
  if ui.is_pressed(:up) { state.move(rows: -1) }
  if ui.is_pressed(:down) { state.move(rows: 1) }
  if ui.is_pressed(:left) { state.move(columns: -1) }
  if ui.is_pressed(:right) { state.move(columns: 1) }
  if ui.is_pressed(:page_up) or ui.is_pressed(:char('[')) { state.move(columns: -7) }
  if ui.is_pressed(:page_down) or ui.is_pressed(:char(']')) { state.move(columns: 7) }
}

fn day_details(state: App) {
  (branch, day) = (state.current(), state.cursor.day)
  ui.label("{branch.name}, {days.long(day)}: {branch.calendar.hours_on(day)}")
}
