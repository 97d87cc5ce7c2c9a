// Files that change while the program is open, through the files and the screen.
import ./fixtures
import ./office { Desk, clear_lists, down, left, lines_of, right, up, write }

with Fs, Disk, FileInfo, FileControl = fixtures.county_disk()

fn list_c1(due: Int) {
  write("checkouts.csv", ["id,branch,due", "C1,Eastside,#{due}"])
}

// Opens the county, in which C1 is due at Eastside on the 13th, and types the keys.
fn open_with(keys: Str) -> Desk {
  run_as_written()
  clear_lists()
  list_c1(13)
  var desk = Desk.new()
  _ = desk.press(keys)
  desk
}

const start_again = "Nothing was exported. Start the program again."

test "a book that a newer list has renewed isn't exported, and edits are still saved" {
  var desk = open_with("c")
  list_c1(28)
  files = Fs.files
  screen = desk.press(each("ey", "eb"))
  expect Fs.files == files
  expect screen.has("Can't export: checkouts.csv has changed.") and screen.has(start_again)

  _ = desk.press("{down}{right}c")
  pending = Desk.new().state.branches.flat_map(branch => branch.changes)
  expect pending.size == 2 and pending.all(change => change is :hours(_))
}

test "a row that's typed into exceptions.csv isn't lost at the next edit" {
  var desk = open_with("c")
  typed = lines_of("exceptions.csv") + ["Central,#20,#20,closed,1"]
  write("exceptions.csv", typed)
  screen = desk.press("{down}{right}c")
  expect lines_of("exceptions.csv") == typed
  expect screen.any(line => line.starts_with("Not saved: exceptions.csv has changed"))
  expect desk.press("ey").has(start_again) and desk.state.last_export == 0
}

test "files that are rewritten as they were don't stop an edit or an export" {
  var desk = open_with("{down}{right}cey")
  for path, contents in copy Fs.files {
    _ = Fs.files.swap_remove(path)
    Fs.write_file(path, contents)
  }

  expect desk.press("{up}{left}cey").has("Exported to exports/changes-0002.csv")
  expect lines_of("exports/changes-0002.csv").has("due,Eastside,C1,#13,#14")
}
