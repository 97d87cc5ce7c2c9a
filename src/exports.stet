// The numbered files in exports/, which each hold one export's changes.
//
// They're also the only record of what people have been told since the lists were made, so every
// run reads them back. An export is one new file, and so a crash can't leave half of one.
import csv
import file_details
import io
import time
import ./branch { Branches }
import ./changes { Change, Kind, Move, NewHours }
import ./county { Scope }
import ./days { Day }
import ./hours { Hours }
import ./hosting { Transfer }
import ./sheet { BadRow }
import ./sources { File, Sources }

// For new hours, `id` is their date. Only a transfer has a `to`.
data Row { kind: Text, branch: Text, id: Text, was: Text, now: Text, to: Text? = none }

Row is csv.Csv { is_saved = true }

pub fn file(number: Int) -> File {
  File { name: "changes-{number.zero_pad(4)}.csv", is_export: true }
}

// The numbers of the exports that are in the folder now.
pub fn numbers(folder: Path) -> List<Int> {
  names = io.list_names("{folder}/exports") catch io.Error { reason: :missing, .. } { return [] }
  names.filter_map(name => number_of(name)).filter(number => number > 0)
}

fn number_of(name: Str) -> Int? {
  digits = try (try name.strip_prefix("changes-")).strip_suffix(".csv")
  number = try parse_number(digits)
  if file(number).name == name { number } else { none }
}

pub fn parse_number(digits: Str) -> Int? { Int(try u32.of(try digits.parse_digits(10))) }

pub fn encode(branches: Branches, scope: Scope) -> Text {
  // Exporting one branch writes no other branch's rows.
  claim before to_row(name, listed) {
    if scope is :only(chosen) {
      branches.get(chosen) is some(own) and name == own.name and own.changes.has(listed)
    }
  }

  var out = sheet.writer<Row>(if county.has_transfers(branches, scope) { [] } else { ["to"] })
  for row, branch in branches {
    if not scope.has(row) { continue }
    for change in branch.changes {
      out.write_record(to_row(branch.name, change)) catch _ { panic("a row fits its own header") }
    }
  }

  out.take_text()
}

// A disk error can come after the file is in place, and the next run would take that for an export.
pub type Outcome =
  | written
  | written_despite(io.Error)
  | not_written(io.Error)
  | unknown(io.Error)  // The file can't be read, or holds something else.

// Never replaces an export, and never creates the county's folder.
pub fn write(folder: Path, export: File, text: Str) -> Outcome {
  create(folder, export, text) catch e { return outcome_after(e, export.path(folder), text) }
  :written
}

fn create(folder: Path, export: File, text: Str) {
  file_details.make_folder("{folder}/exports", 0o777) catch io.Error { reason: :exists, .. } {
    io.sync_parent("{folder}/exports")  // The run that made it may have stopped before its sync.
  }

  io.save_new(export.path(folder), text)
}

fn outcome_after(error: io.Error, path: Path, text: Str) -> Outcome {
  held = io.read_text(path) catch e {
    return if e.reason is :missing { :not_written(error) } else { :unknown(error) }
  }

  if held == text { :written_despite(error) } else { :unknown(error) }
}

// Only looks at the header, which has the column `to` if the export sends any books.
pub fn may_have_transfers(folder: Path, number: Int) -> Bool {
  not sheet.lacks_column(folder, file(number), "to")
}

// Passes `handle` each of an export's changes, and its branch's name. A name that hours.csv doesn't
// have is refused: it may be a branch's old name, and to skip its rows would forget their dates.
pub fn read(
  folder: Path,
  edit seen: Sources,
  number: Int,
  is_branch: fn(Str) -> Bool,
  handle: fn(Str, take Change),
) {
  sheet.each_row<Row>(folder, file(number), edit seen, optional: ["to"], row => {
    change = from_row(row) else fail BadRow { reason: "this isn't a change that was exported" }
    if not is_branch(row.branch) { fail unknown_branch(row.branch) }
    if row.to is some(host) and not is_branch(host) { fail unknown_branch(host) }
    handle(row.branch, change)
  })
}

fn unknown_branch(name: Str) -> BadRow {
  BadRow {
    reason: "hours.csv has no branch \"{name}\". "
      + "If it has a new name, rename it in the exports too. "
      + "If it has left, give it a row in hours.csv with all seven days closed",
  }
}

fn to_row(branch: Str, change: Change) -> Row {
  claim result.branch == branch

  match change {
    :hours(new) => Row {
      kind: "hours",
      branch,
      id: iso(new.day),
      was: "{new.was}",
      now: "{new.now}",
    }
    :move(new) => Row {
      kind: new.kind.name,
      branch,
      id: new.id,
      was: iso(new.was),
      now: iso(new.now),
    }
    :transfer(new) => Row {
      kind: "transfer",
      branch,
      id: new.id,
      was: iso(new.was),
      now: iso(new.now),
      to: new.to,
    }
  }
}

fn from_row(row: Row) -> Change? {
  if (row.kind == "transfer") != (row.to is not none) { return none }
  if row.kind == "hours" {
    return :hours(NewHours {
      day: try parse_day(row.id),
      was: try hours.parse(row.was),
      now: try hours.parse(row.now),
    })
  }

  (was, now) = (try parse_day(row.was), try parse_day(row.now))
  if row.to is some(to) {
    if now < was or to == row.branch { return none }
    return :transfer(Transfer { id: row.id, was, now, to })
  }

  if now <= was { return none }
  :move(Move { kind: try Kind.from_name(row.kind), id: row.id, was, now })
}

fn iso(day: Day) -> Text { "{days.date(day)}" }

fn parse_day(text: Str) -> Day? { (try time.Date.parse(text)).day_number() }

test "a change reads back as it's written" (change: Change) {
  // No branch sends a book to itself.
  branch = if change is :transfer(sent) and sent.to == "Eastside" { "Central" } else { "Eastside" }
  expect from_row(to_row(branch, change)) == change
}

expect number_of("changes-0012.csv") == 12 and number_of("changes-10000.csv") == 10_000
expect number_of("changes-0012 (copy).csv") is none and number_of("changes-12.csv") is none
