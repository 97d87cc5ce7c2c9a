// The screen that lists every change.
import printf
import unicode
import extra/term_ui as ui
import extra/tui
import ./app { App }
import ./changes { Change }
import ./county
import ./days

const columns = [
  ui.TableColumn { title: "Branch" },
  ui.TableColumn { title: "What", width: :fixed(9) },
  ui.TableColumn { title: "Which" },
  ui.TableColumn { title: "Was", width: :fixed(15) },
  ui.TableColumn { title: "Now", width: :fixed(15) },
  ui.TableColumn { title: "To" },  // As in an export, this is only there if a book is sent.
]

const id_column = 2
const whole_id_width = 15  // A date is this wide too.
const least_name_width = 8

pub fn show(edit state: App, selected: Size) {
  count = state.change_count()
  if count == 0 {
    ui.label("Nothing has changed.")
    ui.spacer()
  } else {
    ui.with_size((width, _) => show_table(edit state, selected, width))
  }

  if ui.is_pressed(:escape, help: "back") or ui.is_pressed(:char('l')) { state.screen = :grid }
}

fn show_table(edit state: App, selected: Size, width: Size) {
  var shown = copy columns[..]
  if not county.has_transfers(state.branches) { _ = shown.pop() }
  id_room = id_width(shown, width)
  shown[id_column].width = :fixed(id_room)
  chosen = ui.table_list("changes", shown, state.change_count(), selected, (row, column) => {
    ui.label(cells_at(state, row, id_room)[column])
  })

  state.screen = :changes(chosen)
}

// Ids share the spare room equally with the branch names, unless they need more to be whole.
fn id_width(shown: [ui.TableColumn], width: Size) -> Size {
  fixed = shown.sum(column => if column.width is :fixed(size) { size } else { 0 })
  gaps = shown.size  // The last is for the scroll bar.
  spare = max(width - fixed - gaps, 0)
  names = shown.count(column => column.width is :fill) - 1
  max(spare.ceil_div(names + 1), min(whole_id_width, spare - names * least_name_width))
}

// Control characters are replaced in an id that's cut, since they take room on the screen too.
fn end_of(id: Str, width: Size) -> Text {
  if tui.display_width(id) <= width { return id }
  unicode.truncate_start(printf.replace_control_chars(id), width)
}

// The rows run through each branch's changes in turn.
fn cells_at(state: App, row: Size, id_room: Size) -> List<Text> {
  var at = row
  for branch in state.branches {
    if at < branch.changes.size { return cells(branch.name, branch.changes[at], id_room) }
    at -= branch.changes.size
  }

  panic("the table has a row for each change")
}

fn cells(branch_name: Str, change: Change, id_room: Size) -> List<Text> {
  match change {
    :hours(new) => [branch_name, "Hours", days.long(new.day), "{new.was}", "{new.now}", ""]
    :move(new) => [
      branch_name,
      new.kind.title,
      end_of(new.id, id_room),
      days.long(new.was),
      days.long(new.now),
      "",
    ]
    :transfer(new) => [
      branch_name,
      "Transfer",
      end_of(new.id, id_room),
      days.long(new.was),
      days.long(new.now),
      new.to,
    ]
  }
}
