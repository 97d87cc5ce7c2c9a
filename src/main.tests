// These tests run the real main on a fake terminal. Time is simulated, so waiting takes no time.
import sockets { FakeSignals }
import system { FakeDisk, FakeEnv, FakeLog, FakeStdin, FakeStdout }
import tasks
import unix { FakeTerminal }
import ./office { close_days, close_for_good, exported, lines_of, list_checkouts, right, write }

with Env = FakeEnv { vars: Map(), arguments: ["county", "--date", "2027-01-11"] },
  Fs, Disk, FileInfo, FileControl = office.stocked_county(),
  Log = FakeLog.new(),
  Signals = FakeSignals.new(),
  Stdin = FakeStdin { input: [], stays_open: true },
  Stdout, Console = FakeStdout.new(),
  Terminal = FakeTerminal.new()

test "q quits, and the terminal is put back" {
  // If the q were lost, the program would rightly keep running.
  run_as_written()
  Stdin.after(2s, "q")
  expect main() == 0 and Terminal.mode is :normal
  expect Stdout.out.contains("Eastside")
}

test "Ctrl-C isn't a success" {
  run_as_written()
  Stdin.after(1s, "\x03")
  expect main() == 130
}

test "the terminal is put back after SIGTERM" {
  run_as_written()  // If the signal were lost, the program would rightly keep running.
  Signals.after(1s, :term)
  _ = main()
  expect Terminal.mode is :normal and Signals.exit_signal == :term
}

test "it says so if there's no terminal" {
  Terminal.attached = false
  expect main() == 1 and Log.lines.any(line => line.contains("can't use the terminal"))
}

test "it says so if a file is missing" {
  run_as_written()
  _ = Fs.files.swap_remove("county/hours.csv")
  expect main() == 1 and Log.lines == ["closures: county/hours.csv: no such file or folder"]
}

test "exceptions are saved as they're made, and are there on the next run" {
  run_as_written()
  Stdin.after(1s, " ]c+h10-14\r")
  Signals.after(2s, :hup)
  _ = main()
  expect Fs.files["county/exceptions.csv"]
    == "branch,first,last,hours,spread\r\n"
      + "Eastside,2027-01-11,2027-01-18,closed,2\r\n"
      + "Eastside,2027-01-18,2027-01-18,10:00-14:00,1\r\n"

  Stdin.after(1s, "]xq")
  expect main() == 0
  expect Fs.files["county/exceptions.csv"]
    == "branch,first,last,hours,spread\r\nEastside,2027-01-11,2027-01-18,closed,2\r\n"
}

test "what's undone stays undone on the next run" {
  run_as_written()
  header = "branch,first,last,hours,spread\r\n"
  closed = header + "Eastside,2027-01-11,2027-01-11,closed,1\r\n"
  (keys, saved) = each(("c", header), ("c+", closed), ("cx", closed))
  Stdin.after(1s, keys)
  Stdin.after(2s, "u")
  Signals.after(4s, :hup)
  _ = main()
  expect Fs.files["county/exceptions.csv"] == saved.bytes
}

test "exceptions that can't be saved are printed at the end" {
  run_as_written()
  Fs.free_bytes = 0
  Stdin.after(1s, "c")
  Stdin.after(2s, "q")
  expect main() == 1
  expect Stdout.out.contains("Not saved") and Stdout.out.contains("2027-01-11,2027-01-11,closed")
}

test "a save that failed is tried again before an export, and at the end" {
  run_as_written()
  Fs.free_bytes = 0
  Stdin.after(1s, "c")
  will_export = each(true, false)
  Stdin.after(3s, if will_export { "eyq" } else { "q" })
  (code, _) = tasks.all(
    () => main(),
    () => {
      _ = tasks.sleep(2s)
      Fs.free_bytes = 1_000_000
    },
  )

  expect code == 0 and Stdout.out.contains("Not saved")
  expect Fs.files["county/exceptions.csv"].contains("2027-01-11,2027-01-11,closed")
  expect Fs.files.has("county/exports/changes-0001.csv") == will_export
}

test "a second copy can't open the folder" {
  run_as_written()
  _first = io.lock("county/")
  expect main() == 1 and Log.lines == ["closures: another copy has that folder open"]
}

// Types the keys and quits. Returns the exit code.
fn run_with(keys: Str) -> u8 {
  Stdin.after(1s, keys + "q")
  main()
}

test "--sample only fills a folder once" {
  run_as_written()
  Env.arguments = ["--sample", "demo", "--date", "2027-01-11"]
  expect run_with("") == 0
  expect run_with("") == 1
  expect Log.lines == ["closures: can't write the sample: demo: the folder isn't empty"]
}

test "it won't start with two columns of one name, or with a file that isn't UTF-8" {
  run_as_written()
  Fs.write_file("county/checkouts.csv", "id,branch,due,note,Note\n")
  expect main() == 1
  Fs.write_file("county/checkouts.csv", concat([
    "id,branch,due,title\nC1,Eastside,2027-01-13,",
    [0xe9],
  ]))
  expect main() == 1
  expect Log.lines == [
    "closures: checkouts.csv: two columns have the same name, on line 1",
    "closures: county/checkouts.csv: it isn't UTF-8 text",
  ]
}

test "it won't start while any export is missing, even the newest" {
  run_as_written()
  expect run_with("cey{right}cey{right}cey") == 0

  gone = each("1", "2", "3", "2 3", "1 2 3").words().map(digit => "exports/changes-000{digit}.csv")
  kept = gone.map(name => Fs.files.swap_remove("county/{name}") else panic("it was exported"))
  expect main() == 1
  expect Log.lines
    == ["closures: {gone[0]} is missing. Put it back, since it says what people have been told"]

  for at, name in gone { Fs.write_file("county/{name}", kept[at]) }
  expect run_with("") == 0
}

test "an export that wasn't counted is counted on the next run" {
  run_as_written()
  expect run_with("cey{right}cey") == 0
  _ = Fs.files.swap_remove("county/export-count.txt")
  if each(true, false) { Fs.write_file("county/export-count.txt", "1\n") }
  expect run_with("") == 0 and Fs.files["county/export-count.txt"] == "2\n"
}

test "it says so if the exports can't be counted" {
  run_as_written()
  Fs.write_file("county/exports/changes-0001.csv", "kind,branch,id,was,now\n")
  Fs.free_bytes = 0
  expect run_with("") == 0 and Stdout.out.contains("can't count it")
}

test "it won't start without the exceptions behind exported hours" {
  run_as_written()
  expect run_with("cey") == 0
  _ = Fs.files.swap_remove("county/exceptions.csv")
  expect run_with("") == 1
  expect Log.lines
    == ["closures: exceptions.csv is missing. Put it back, since its hours have been exported"]
}

// Closes Eastside from the 13th to the 16th and exports, which moves records of every kind.
fn export_eastside() {
  run_as_written()
  expect run_with("{right.repeat(2)}{close_days(4)}ey") == 0
  Stdout.out.clear()
}

fn starts_with_no_changes() -> Bool {
  run_with("") == 0 and folder.load("county").branches.all(branch => branch.changes.is_empty())
}

test "a branch that has left isn't on the screen, or in a new export" {
  export_eastside()
  close_for_good("Eastside")
  expect starts_with_no_changes()
  expect run_with("]{right}{right}acey") == 0
  expect Stdout.out.contains("Mill Road") and not Stdout.out.contains("Eastside")
  expect exported(2)[1..] == ["hours,Mill Road,#20,10:00-18:00,closed"]
}

test "it won't start with a book at a branch that has left" {
  export_eastside()
  close_for_good("Eastside")
  list_checkouts(["C1,Eastside,#13"])
  expect run_with("") == 1
  expect Log.lines == [`closures: checkouts.csv: line 2: hours.csv marks "Eastside" as having left`]
}

test "it won't start if every branch has left" {
  export_eastside()
  close_for_good("Eastside")
  close_for_good("Mill Road")
  expect run_with("") == 1
  expect Log.lines == ["closures: hours.csv needs at least one branch that still opens"]
}

fn rename_eastside(file: Str) {
  write(file, lines_of(file).map(row => row.replace("Eastside", "East End")))
}

test "it won't start until a renamed branch is renamed in the exports too" {
  export_eastside()
  for name in ["hours.csv", "checkouts.csv", "vans.csv", "pickups.csv", "exceptions.csv"] {
    rename_eastside(name)
  }

  expect run_with("") == 1
  expect Log.lines == [
    `closures: changes-0001.csv: line 2: hours.csv has no branch "Eastside". `
      + "If it has a new name, rename it in the exports too. "
      + "If it has left, give it a row in hours.csv with all seven days closed",
  ]

  rename_eastside("exports/changes-0001.csv")
  expect starts_with_no_changes()
}

test "edits are printed at the end if someone else has changed exceptions.csv" {
  run_as_written()
  Stdin.after(1s, "c")
  Stdin.after(3s, "]cq")
  typed = "Mill Road,#20,#20,closed,1"
  (code, _) = tasks.all(
    () => main(),
    () => {
      _ = tasks.sleep(2s)
      write("exceptions.csv", lines_of("exceptions.csv") + [typed])
    },
  )

  mine = [11, 18].map(day => "Eastside,#{day},#{day},closed,1")
  expect lines_of("exceptions.csv")[1..] == [mine[0], typed]
  expect code == 1 and Stdout.out.contains(mine.join("\r\n").replace("#", "2027-01-"))
}
