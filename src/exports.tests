// Exporting, and what the next run makes of it, whatever the disk does.
import io
import sim
import ./app { App }
import ./county { County }
import ./fixtures { jan }
import ./folder
import ./office { Desk, escape, exported, right, screen_after }
import ./saving { export, export_branch }
import ./sheet { Problem }

with Fs, Disk, FileInfo, FileControl = office.stocked_county()

test "an export has the changes in the list, and leaves none" {
  screen = screen_after(right + right + "acey")
  expect screen.has("Exported to exports/changes-0001.csv")
  expect screen[0].ends_with(" 0 changes to export")
  expect exported(1) == [
    "kind,branch,id,was,now",
    "hours,Eastside,#13,09:00-17:00,closed",
    "van,Eastside,V1,#13,#20",
    "pickup,Eastside,P1,#13,#14",
    "pickup,Eastside,P2,#19,#26",
    "due,Eastside,C3,#13,#14",
    "hours,Mill Road,#13,10:00-18:00,closed",
    "extra_van,Mill Road,V1,#13,#14",
  ]
}

test "after an export, removing the closure only changes the hours" {
  var desk = Desk.new(11)
  expect desk.draw("ceyu").text().contains("There's nothing to undo.")
  _ = desk.press("xey")
  expect exported(2)[1..] == ["hours,Eastside,#11,closed,09:00-17:00"]
  expect desk.state.current().dates.dues[1] == jan(12)
}

test "nothing is exported without a change and a yes" {
  expect screen_after("e").has("There's nothing to export.")
  expect screen_after("ce" + each("n", escape)) == screen_after("c")
  expect not io.exists("county/exports")
}

test "an export that fails leaves the changes pending, and never replaces a file" {
  var desk = Desk.new(11)
  Fs.write_file("county/exports/changes-0001.csv", "theirs")
  expect desk.draw("cey").text().contains("Can't export")
  expect desk.state.change_count() == 3
  expect io.read_text("county/exports/changes-0001.csv") == "theirs"
}

// Closes Eastside on Monday 11 January and exports. Returns whether the screen says that it worked.
fn close_and_export(county: County) -> Bool {
  var state = App.new(county, jan(11))
  state.set_hours(:closed)
  export("county", edit state)
  state.notice is some(:done(_))
}

// The export is whole or absent, it's there if the screen said so, and it has its closure.
fn check_folder(was_confirmed: Bool) {
  county = folder.load("county")
  eastside = county.branches[0]
  expect county.last_export == 1 or (county.last_export == 0 and not was_confirmed)
  if county.last_export == 1 {
    expect eastside.lists.checkouts[1].due == jan(12)
    expect eastside.changes.is_empty() and not eastside.calendar.is_open(jan(11))
  }
}

test "a failing disk, a crash or a power cut never leaves part of an export" {
  run_as_written()
  was_confirmed = simulate(() => sim.with_crashes(() => {
    county = folder.load("county") catch _ { return false }
    county.last_export == 0 and close_and_export(county)
  }))

  Disk.restart(Sim.below(9))
  check_folder(was_confirmed)
}

test "a failing disk never makes a run forget an export" {
  run_as_written()
  expect close_and_export(folder.load("county"))
  loaded = simulate(() => {
    folder.load("county") catch _ { return none }
  })

  if loaded is some(county) {
    eastside = county.branches[0]
    expect eastside.dates.dues[1] == jan(12) and eastside.changes.is_empty()
    expect county.last_export == 1
  }
}

test "an exported date is found again, however odd its record's id" {
  run_as_written()
  id = each(`"a,b"`, `" a "`, `"a""b"`, "\"a\r\nb\"", "=1+1", "'007", "\u{feff}é")
  Fs.write_file("county/checkouts.csv", "id,branch,due\n{id},Eastside,2027-01-11")
  expect close_and_export(folder.load("county"))
  expect folder.load("county").branches[0].lists.checkouts[0].due == jan(12)
}

test "any file that's cut off before the end of its header is refused" {
  run_as_written()
  expect close_and_export(folder.load("county"))
  for path in Fs.files.keys().filter(name => name.ends_with(".csv")) {
    whole = Fs.files[path]
    for size in 0..whole.utf8_lossy().lines()[0].size {
      Fs.write_file(path, whole[..size])
      expect folder.load("county") fails Problem { .. }
    }

    Fs.write_file(path, whole)
    check_folder(true)
  }
}

test "losing any one file after an export either stops the program or changes nothing" {
  run_as_written()
  expect close_and_export(folder.load("county"))
  before = folder.load("county")
  for path in Fs.files.keys() {
    lost = Fs.files.swap_remove(path) else panic("it was listed")
    loaded: County? = folder.load("county") catch _ { none }
    expect loaded is none or loaded == before
    Fs.write_file(path, lost)
  }
}

test "an export that needed no exceptions loads without any" {
  run_as_written()
  Fs.write_file("county/checkouts.csv", "id,branch,due\nC1,Eastside,2027-01-10")
  var state = App.new(folder.load("county"), jan(11))
  export("county", edit state)
  expect not io.exists("county/exceptions.csv") and folder.load("county").last_export == 1
}

test "an export counts once its file is there, even if the last sync fails" {
  run_as_written()
  var state = App.new(folder.load("county"), jan(11))
  state.set_hours(:closed)
  simulate(
    replay: "error(Disk.sync_yielding, 5, failed(other))",
    () => export("county", edit state),
  )
  expect state.last_export == 1 and folder.load("county").last_export == 1
  expect state.notice is some(:warning(text))
    and text.starts_with("Exported to exports/changes-0001.csv, but the disk may not keep it")
}

test "whatever the disk does, the screen agrees with the next run, or says to start again" {
  run_as_written()
  var state = App.new(folder.load("county"), jan(11))
  state.set_hours(:closed)
  simulate(() => export("county", edit state))
  if state.notice is some(:warning(text)) and text.contains("Start the program again") { return }

  next_run = folder.load("county")
  expect state.last_export == next_run.last_export
  expect state.current().lists == next_run.branches[0].lists
}

test "whatever the disk does to one branch's export, another's changes stay pending" {
  run_as_written()
  var state = App.new(folder.load("county"), jan(13))
  state.select_all_branches()
  state.set_hours(:closed)
  saving.save_exceptions("county", edit state)
  mill_road = state.branches[1].changes
  simulate(() => export_branch("county", edit state))
  next_run = folder.load("county")
  expect state.branches[1].changes == mill_road and next_run.branches[1].changes == mill_road
  expect state.current().changes.is_empty() == (state.last_export == 1)
  expect next_run.branches[0].changes.is_empty() == (next_run.last_export == 1)
}

test "an export is matched to its branch, however odd the name" {
  run_as_written()
  name = each(`"a,b"`, `" a "`, `"a""b"`, "\"a\r\nb\"", "=1+1", "'007", "\u{feff}é", "")
  for path in Fs.files.keys() {
    Fs.write_file(path, Fs.files[path].replace("Eastside", name))
  }

  expect close_and_export(folder.load("county"))
  check_folder(true)
}
