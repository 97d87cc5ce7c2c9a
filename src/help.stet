// The screen that explains the keys and the grid.
import extra/term_ui as ui
import extra/tui { Style }
import ./app { App }

const hosting = """
  choose a closure's host: a neighbor that takes its reserved books and
  gives them all their open days afresh; to start hosting partway,
  close the remaining days again, and give that closure the host
  """

const removing = """
  remove the top exception from each selected branch; to reopen early,
  press it on today, and an exported closure ends yesterday instead
  """

const keys = [
  ("arrows", "move by a branch or a day"),
  ("[ ]", "move by a week, as Page Up and Page Down do"),
  ("space", "start a selection, which moving stretches and Escape drops"),
  ("a", "select these days at every branch"),
  ("c", "close on the selected days"),
  ("h", "set other hours for the selected days"),
  ("n", hosting),
  ("x", removing),
  ("+ -", "spread a closure's returns over more or fewer open days"),
  ("u", "undo, as far back as the last export"),
  ("l", "list every change"),
  ("e", "export the changes: y for all, or b for just the cursor's branch"),
  ("q", "quit; exceptions are saved as you make them"),
]

const marks = [
  ("·", "closed as usual"),
  ("shut", "closed by an exception"),
  ("9-13*", "the hours have minutes too, which show below the grid"),
]

pub fn show(edit state: App) {
  ui.scroll("help", () => {
    section("Keys", keys)
    section("In the grid", marks)
  })

  if ui.is_pressed(:escape, help: "back") or ui.is_pressed(:char('?')) { state.screen = :grid }
}

fn section(title: Str, entries: [(Str, Str)]) {
  ui.label(title, style: Style { bold: true })
  for (term, meaning) in entries {
    ui.row(() => {
      ui.label("  {term}", style: Style { color: :cyan }, width: :fixed(10))
      ui.text(meaning, width: :fill)
    })
  }
}
