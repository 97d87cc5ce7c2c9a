// The grid of branches against days.
import extra/term_ui as ui
import extra/tui { Frame, Style }
import ./app { App, Cell }
import ./days { Day }
import ./hours { Hours }

const heading_rows = 2
const cell_width = 6
const max_name_width = 16

// Takes up to `room` rows, but always enough for one branch.
pub fn show(edit state: App, room: Size) {
  height = heading_rows + (room - heading_rows).clamp(1, state.branches.size)
  widest = state.branches.map(branch => tui.display_width(branch.name)).max()
    else panic("there's always a branch")
  left = widest.clamp("Sep 2027".size, max_name_width) + 1
  ui.with_size(height: :fixed(height), (columns, rows) => {
    day_count = max((columns - left) / cell_width, 1)
    state.scroll_to_cursor(max(rows - heading_rows, 1), day_count)
    ui.canvas((edit frame) => draw(edit frame, state, left, day_count))
  })
}

fn draw(edit frame: Frame, state: App, left: Int, day_count: Int) {
  first = state.corner.day
  last = min(first + day_count - 1, days.latest)
  frame.put(0, 0, days.format("%b %Y", first), Style { bold: true })
  for day in first..=last {
    draw_heading(edit frame, left + (day - first) * cell_width, day, day == state.cursor.day)
  }

  end = min(state.corner.row + frame.rows - heading_rows, state.branches.size)
  if end - state.corner.row < state.branches.size {
    frame.put(0, 1, "{state.cursor.row + 1} of {state.branches.size}", Style { dim: true })
  }

  for row in state.corner.row..end {
    line = heading_rows + row - state.corner.row
    name = tui.truncate(state.branches[row].name, left - 1)
    frame.put(0, line, name, Style { bold: row == state.cursor.row })
    for day in first..=last {
      draw_cell(edit frame, left + (day - first) * cell_width, line, state, Cell { row, day })
    }
  }
}

fn draw_heading(edit frame: Frame, column: Int, day: Day, is_current: Bool) {
  style = Style { bold: is_current, dim: not is_current }
  number = days.format(if days.date(day).day == 1 { "%-d %b" } else { "%-d" }, day)
  frame.put(column, 0, centered(days.format("%a", day)), style)
  frame.put(column, 1, centered(number), style)
}

fn draw_cell(edit frame: Frame, column: Int, line: Int, state: App, cell: Cell) {
  calendar = state.branches[cell.row].calendar
  is_exception = calendar.top_exception(cell.day, cell.day) is not none
  (text, look) = match calendar.hours_on(cell.day) {
    :closed if is_exception => ("shut", Style { color: :red, bold: true })
    :closed => ("·", Style {})
    :open(span) if is_exception => (brief_hours(span), Style { color: :yellow, underline: true })
    :open(span) => (brief_hours(span), Style {})
  }

  frame.put(column, line, centered(text), Style { ..look, reverse: state.selection().has(cell) })
}

// A cell only has room for whole hours, so a star says that there are minutes too.
fn brief_hours(span: hours.Span) -> Text {
  star = if span.opens % 60 == 0 and span.closes % 60 == 0 { "" } else { "*" }
  "{span.opens / 60}-{span.closes / 60}{star}"
}

// Leaves the last column of a cell as a gap, unless the text needs it.
fn centered(text: Str) -> Text {
  spare = max(cell_width - 1 - text.char_count(), 0)
  " ".repeat(spare / 2) + text + " ".repeat(spare - spare / 2)
}
