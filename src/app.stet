// The state of the interface, and what the supervisor can do to it. There are no ports here.
import ./branch { Branch, Branches }
import ./days { Day }

// A place in the grid. `row` is a position in the list of branches.
pub data Cell { row: Size, day: Day }

pub type App {
  pub readonly branches: Branches,
  pub readonly cursor: Cell,
  // The cell in the top left corner of the screen.
  pub readonly corner: Cell,
}

pub fn App.new(take branches: Branches, day: Day) -> App {
  start = Cell { row: 0, day }
  App { branches, cursor: start, corner: start }
}

pub fn App.current(self) -> read Branch { @branches[@cursor.row].value }

// The cursor stops at the edges of the grid.
pub fn App.move(edit self, rows: Int = 0, columns: Int = 0) {
  @cursor = Cell {
    row: (@cursor.row + rows).clamp(0, @branches.size - 1),
    day: (@cursor.day + columns).clamp(days.earliest, days.latest),
  }
}

// Scrolls as little as it can to have the cursor in a grid of this size.
pub fn App.scroll_to_cursor(edit self, rows: Int, columns: Int) {
  require rows >= 1, columns >= 1

  @corner = Cell {
    row: @corner.row.clamp(@cursor.row - rows + 1, @cursor.row),
    day: @corner.day.clamp(@cursor.day - columns + 1, @cursor.day),
  }
}
