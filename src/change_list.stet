// The screen that lists every change.
import extra/term_ui as ui
import ./app { App }
import ./changes { Change }
import ./county
import ./days

const columns = [
  ui.TableColumn { title: "Branch" },
  ui.TableColumn { title: "What", width: :fixed(9) },
  ui.TableColumn { title: "Which" },
  ui.TableColumn { title: "Was", width: :fixed(15) },
  ui.TableColumn { title: "Now", width: :fixed(15) },
  ui.TableColumn { title: "To" },  // As in an export, this is only there if a book is sent.
]

pub fn show(edit state: App, selected: Size) {
  count = state.change_count()
  if count == 0 {
    ui.label("Nothing has changed.")
    ui.spacer()
  } else {
    shown = if county.has_transfers(state.branches) { columns.size } else { columns.size - 1 }
    chosen = ui.table_list("changes", columns[..shown], count, selected, (row, column) => {
      ui.label(cells_at(state, row)[column])
    })

    state.screen = :changes(chosen)
  }

  if ui.is_pressed(:escape, help: "back") or ui.is_pressed(:char('l')) { state.screen = :grid }
}

// The rows run through each branch's changes in turn.
fn cells_at(state: App, row: Size) -> List<Text> {
  var at = row
  for branch in state.branches {
    if at < branch.changes.size { return cells(branch.name, branch.changes[at]) }
    at -= branch.changes.size
  }

  panic("the table has a row for each change")
}

fn cells(branch_name: Str, change: Change) -> List<Text> {
  match change {
    :hours(new) => [branch_name, "Hours", days.long(new.day), "{new.was}", "{new.now}", ""]
    :move(new) => [branch_name, new.kind.title, new.id, days.long(new.was), days.long(new.now), ""]
    :transfer(new) => [
      branch_name,
      "Transfer",
      new.id,
      days.long(new.was),
      days.long(new.now),
      new.to,
    ]
  }
}
