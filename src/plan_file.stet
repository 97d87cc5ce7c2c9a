// exceptions.csv, which keeps the supervisor's edits from one run to the next.
import csv
import io
import time
import ./branch { Branches }
import ./calendar { Direction, Exception, OpenDays }
import ./days
import ./hours { Hours }
import ./plan { Step }
import ./sheet { BadRow, Problem }
import ./sources { File, Sources }

const file = File { name: "exceptions.csv" }

// A row is an exception, or else a + or - that was pressed on its one day.
type Entry = hours(Hours) | spread(Direction)

Entry is Shown {
  fn text(self) -> Text {
    match self {
      :hours(set) => "{set}"
      :spread(direction) => direction.name
    }
  }
}

Entry is FromText {
  misfit = "must be closed, 24-hour times such as 9:30-17, widen or narrow"

  fn read(text: Str) -> Entry? {
    if hours.parse(text) is some(set) {
      :hours(set)
    } else {
      :spread(try Direction.from_name(text))
    }
  }
}

data Row {
  branch: Text,
  first: time.Date,
  last: time.Date,
  hours: Entry,
  spread: OpenDays,
  host: Text?,
} where first <= last, "the last day is before the first"

Row is csv.Csv { is_saved = true }

// Passes `handle` each step and its branch's name, the oldest first.
pub fn read(
  folder: Path,
  edit seen: Sources,
  has_exported_hours: Bool,
  handle: fn(Str, Step) fails BadRow,
) {
  exists = io.exists(file.path(folder)) catch e { fail sheet.problem(e) }
  if exists {
    sheet.each_row<Row>(
      folder,
      file,
      edit seen,
      optional: ["host"],
      row => handle(row.branch, from_row(row)),
    )
  } else if has_exported_hours {
    advice = "Put it back, since its hours have been exported"
    fail Problem { message: "{file} is missing. {advice}" }
  } else {
    seen.record_read(file, none)
  }
}

fn from_row(row: Row) -> Step {
  (first, last) = (row.first.day_number(), row.last.day_number())
  if row.host is not none and row.hours is not :hours(:closed) {
    fail BadRow { reason: "only a closure can have a host" }
  }

  match row.hours {
    :hours(set) => :layer(Exception { first, last, hours: set, spread: row.spread, host: row.host })
    :spread(direction) if first == last and row.spread == 1 => :spread(first, direction)
    :spread(_) => fail BadRow { reason: "{row.hours} takes one day, and a spread of 1" }
  }
}

fn to_row(branch: Str, step: Step) -> Row {
  (first, last, entry, spread) = match step {
    :layer(layer) => (layer.first, layer.last, Entry.hours(layer.hours), layer.spread)
    :spread(day, direction) => (day, day, Entry.spread(direction), 1)
  }

  host = if step is :layer(layer) { layer.host } else { none }
  Row { branch, first: days.date(first), last: days.date(last), hours: entry, spread, host }
}

pub fn encode(branches: Branches) -> Text {
  has_host = branches.any(branch => branch.calendar.exceptions.any(layer => layer.host is not none))
  var out = sheet.writer<Row>(if has_host { [] } else { ["host"] })
  for branch in branches {
    for step in branch.plan.shortened().steps {
      out.write_record(to_row(branch.name, step)) catch _ { panic("a row fits its own header") }
    }
  }

  out.take_text()
}

// Fails with `Outdated` if someone else has changed the file, or the folder has gone.
pub fn save(folder: Path, edit seen: Sources, branches: Branches) {
  seen.save(folder, file, encode(branches))
}

test "a step reads back as it's written" (step: Step) {
  expect from_row(to_row("Eastside", step)) == step
}

test "hours are read as they were before the column could hold anything else" (set: Hours) {
  expect Entry.read("{set}") == :hours(set)
}
