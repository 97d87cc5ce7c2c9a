// Files that change while the program is open, through the files and the screen.
import io
import ./office { Desk, down, exported, left, lines_of, list_checkouts, right, up, write }
import ./saving

with Fs, Disk, FileInfo, FileControl = office.bare_county()

// Opens the county, in which C1 is due at Eastside on the 13th, and types the keys.
fn open_with(keys: Str) -> Desk {
  list_checkouts(["C1,Eastside,#13"])
  var desk = Desk.new()
  _ = desk.press(keys)
  desk
}

const start_again = "Nothing was exported. Start the program again."

test "a book that a newer list has renewed isn't exported, and edits are still saved" {
  var desk = open_with("c")
  list_checkouts(["C1,Eastside,#28"])
  files = Fs.files
  screen = desk.press(each("ey", "eb"))
  expect Fs.files == files
  expect screen.has("Can't export: checkouts.csv has changed.") and screen.has(start_again)

  _ = desk.press("{down}{right}c")
  pending = Desk.new().state.branches.flat_map(branch => branch.changes)
  expect pending.size == 2 and pending.all(change => change is :hours(_))
}

test "a row that's typed into exceptions.csv isn't lost at the next edit" {
  var desk = open_with("c")
  typed = lines_of("exceptions.csv") + ["Central,#20,#20,closed,1"]
  write("exceptions.csv", typed)
  screen = desk.press("{down}{right}c")
  expect lines_of("exceptions.csv") == typed
  expect screen.any(line => line.starts_with("Not saved: exceptions.csv has changed"))
  expect desk.press("ey").has(start_again) and desk.state.last_export == 0
}

test "files that are rewritten as they were don't stop an edit or an export" {
  var desk = open_with("{down}{right}cey")
  for path, contents in copy Fs.files {
    _ = Fs.files.swap_remove(path)
    Fs.write_file(path, contents)
  }

  expect desk.press("{up}{left}cey").has("Exported to exports/changes-0002.csv")
  expect exported(2).has("due,Eastside,C1,#13,#14")
}

test "a list that's put back no longer stops an export, and a changed count never does" {
  var desk = open_with("c")
  list_checkouts(["C1,Eastside,#28"])
  expect desk.press("ey").has(start_again)

  list_checkouts(["C1,Eastside,#13"])
  write("export-count.txt", ["7"])
  expect desk.press("ey").has("Exported to exports/changes-0001.csv")
  expect exported(1).last() == "due,Eastside,C1,#13,#14" and lines_of("export-count.txt") == ["1"]
}

type Mishap = grown | one_byte_changed | emptied | removed

fn befall(path: Str, mishap: Mishap) {
  var contents = copy Fs.files[path]
  match mishap {
    :grown => contents.push('\n')
    :one_byte_changed => contents[contents.size - 3] = 0xff
    :emptied => contents.clear()
    :removed => {
      _ = Fs.files.swap_remove(path)
      return
    }
  }

  Fs.write_file(path, contents)
}

// Neither y nor b changes anything, and an edit is saved unless that would overwrite `path`.
fn expect_refusal(edit desk: Desk, path: Str) {
  (files, branches) = (Fs.files, desk.state.branches)
  screen = desk.press(each("ey", "eb"))
  expect Fs.files == files and desk.state.branches == branches
  expect screen.any(line => line.starts_with("Can't export: {path.trim_prefix("county/")} "))
  expect screen.has(start_again)

  _ = desk.press(each("]c", "u"))
  expect Fs.files.get(path) == files.get(path)
  expect (desk.state.saving is :failed(_)) == (path == "county/exceptions.csv")
  expect (Fs.files == files) == (path == "county/exceptions.csv")
}

test "whatever happens to a file that an export depends on, it's neither used nor overwritten" {
  var desk = open_with("cey{right}cey")
  if each(true, false) { desk = Desk.new(14) }
  _ = desk.press("{right}c")
  path = each(Fs.files.keys().filter(name => name != "county/export-count.txt"))
  befall(path, each(Mishap.all))
  expect_refusal(edit desk, path)
}

test "an export that someone else has added stops the next" {
  (keys, number) = each(("c", 1), ("c", 2), ("cey]c", 2), ("cey]c", 7))
  var desk = open_with(keys)
  path = "county/exports/changes-000{number}.csv"
  Fs.write_file(path, "kind,branch,id,was,now\n")
  expect_refusal(edit desk, path)
}

test "an exceptions.csv that someone else has created is neither used nor overwritten" {
  var desk = open_with("")
  write("exceptions.csv", ["branch,first,last,hours,spread"])
  _ = desk.press("c")
  expect lines_of("exceptions.csv").size == 1
  expect_refusal(edit desk, "county/exceptions.csv")
}

test "a save or an export that meets a disk error isn't taken for someone else's change" {
  var desk = open_with(each("", "]c["))
  desk.state.set_hours(:closed)
  simulate(() => saving.export("county", edit desk.state))
  if desk.state.notice is some(:warning(text)) and text.contains("if it's there") { return }
  expect desk.press("{right}cey").any(line => line.starts_with("Exported to"))
}

test "nothing is exported while the folder has another name, even if a copy has taken its own" {
  var desk = open_with(" ]c")
  originals = Fs.files
  io.rename("county", "county-2027")
  has_copy = each(true, false)
  if has_copy {
    for path, contents in originals { Fs.write_file(path, contents) }
  }

  screen = desk.press("ey")
  expect not Fs.files.keys().any(path => path.contains("export"))
  expect io.exists("county") == has_copy and desk.state.change_count() == 8
  expect screen.has("Can't export: the folder has gone.") and screen.has(start_again)

  io.remove_tree("county")
  io.rename("county-2027", "county")
  expect desk.press("ey").has("Exported to exports/changes-0001.csv")
  expect exported(1).last() == "due,Eastside,C1,#13,#21"
}

fn all_names() -> List<Text> { io.walk(".", _ => true).map(entry => entry.name) }

test "whatever is pressed while the folder has gone, it says so and creates nothing" {
  var desk = open_with(each("", "]c[", "]cey["))
  io.rename("county", "county-2027")
  if each(true, false) { io.make_folders("county") }
  before = (all_names(), Fs.files)
  for keys in ["c", "+", "ey", "eb", "x", "u"] {
    expect desk.press(keys).has("Not saved: the folder has gone, so start the program again")
    expect (all_names(), Fs.files) == before
  }

  io.rename("county-2027", "county")
  expect desk.press("ey").any(line => line.starts_with("Exported to"))
  expect Desk.new().state.change_count() == 0
}
