// exceptions.csv, which keeps the supervisor's edits from one run to the next.
import csv
import io
import time
import ./app { App }
import ./branch { Branches }
import ./calendar { Exception, OpenDays }
import ./days
import ./hours { Hours }
import ./sheet { BadRow }

const file_name = "exceptions.csv"

data Row { branch: Text, first: time.Date, last: time.Date, hours: Hours, spread: OpenDays }
  where first <= last, "the last day is before the first"

Row is csv.Csv { is_saved = true }

// Passes `handle` each exception and its branch's name, from the bottom layer up.
pub fn read(folder: Path, handle: fn(Str, Exception) fails BadRow) {
  exists = io.exists("{folder}/{file_name}") catch e { fail sheet.problem(e) }
  if not exists { return }
  sheet.each_row<Row>(folder, file_name, row => {
    (first, last) = (row.first.day_number(), row.last.day_number())
    handle(row.branch, Exception { first, last, hours: row.hours, spread: row.spread })
  })
}

pub fn encode(branches: Branches) -> Text {
  var out = csv.Writer.for_programs(',')
  out.write_header<Row>()
  for branch in branches {
    for layer in branch.calendar.exceptions {
      (first, last) = (days.date(layer.first), days.date(layer.last))
      row = Row { branch: branch.name, first, last, hours: layer.hours, spread: layer.spread }
      out.write_record(row) catch _ { panic("a row fits its own header") }
    }
  }

  out.take_text()
}

// Saves any edits that the file lacks, and records how that went in `state`.
pub fn save(folder: Path, edit state: App) {
  if state.saving is :saved { return }
  io.save("{folder}/{file_name}", encode(state.branches)) catch e {
    state.record_save("{e.unquoted()}")
    return
  }

  state.record_save(none)
}
