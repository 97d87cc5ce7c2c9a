// A bar chart of the returns on a branch's next open days.
import extra/term_ui as ui
import extra/tui { Frame, Style }
import ./branch { Branch }
import ./days { Day }
import ./pile { Pile }

const due_style = Style { color: :blue }
const moved_style = Style { color: :red }
const van_style = Style { color: :yellow }

const bar_column = 19  // after the date and the total
const breakdown_width = 21

pub fn show(shown: Branch, from: Day) {
  first = shown.calendar.next_open(from) else return
  ui.canvas((edit frame) => draw(edit frame, shown, first))
}

fn draw(edit frame: Frame, shown: Branch, first: Day) {
  breakdown_column = max(frame.columns - breakdown_width, bar_column)
  frame.put(0, 0, heading(shown, first), Style { bold: true })
  frame.put(breakdown_column, 0, "   ▒due", due_style)
  frame.append("   ░van", van_style)
  frame.append(" █moved", moved_style)

  // The scale is the branch's busiest day, so that it holds still as the cursor moves.
  busiest = shown.piles.values().map(each_day => each_day.total()).max() else 0
  for at, day in shown.calendar.open_days(first, frame.rows - 1) {
    returns = shown.pile_on(day)
    frame.put(0, at + 1, days.short(day).pad_end(10) + number(returns.total(), 7) + "  ", Style {})
    if busiest > 0 {
      append_bar(edit frame, returns, busiest, breakdown_column - bar_column)
    }

    breakdown = [returns.due, returns.by_van, returns.moved].map(count => number(count, 6))
    frame.put(breakdown_column, at + 1, " " + breakdown.join(" "), Style { dim: true })
  }
}

fn heading(shown: Branch, first: Day) -> Text {
  if shown.calendar.reopening_from(first) is none { return "Expected returns" }
  spread = shown.calendar.spread_at(first)
  how = if spread == 1 { "not spread" } else { "spread over {spread} open days" }
  "Reopens {days.short(first)}, returns {how}"
}

// Rounds the ends of the parts, and not their lengths, so that equal totals get equal bars.
fn append_bar(edit frame: Frame, returns: Pile, busiest: Int, width: Int) {
  due_end = (returns.due * width).ceil_div(busiest)
  van_end = ((returns.due + returns.by_van) * width).ceil_div(busiest)
  end = (returns.total() * width).ceil_div(busiest)
  frame.append("▒".repeat(due_end), due_style)
  frame.append("░".repeat(van_end - due_end), van_style)
  frame.append("█".repeat(end - van_end), moved_style)
}

fn number(count: Int, width: Int) -> Text { "{count}".pad_start(width) }
