import system { FakeDisk }
import ./fixtures { jan }
import ./folder
import ./office { Desk, down }

with Fs, Disk, FileInfo, FileControl = office.stocked_county()

test "the sample loads with nothing to export, whatever the weekday" {
  run_as_written()
  write("demo", jan(each(4..11)))
  branches = folder.load("demo").branches
  expect branches.size == 5 and branches.all(branch => branch.changes.is_empty())
}

test "the sample is never written among other files" {
  run_as_written()
  expect write("county", jan(4)) fails io.Error { reason: :not_empty, .. }
}

test "the sample gives the figures in README.md"
    with Fs, Disk, FileInfo, FileControl = FakeDisk.new() {
  run_as_written()
  write("county", jan(11))
  var desk = Desk.new(11)
  desk.go_to("Central", 11)
  screen = desk.press("{down} ]c")
  expect screen[0].ends_with(" 340 changes to export")
  expect screen.has("Moving at this branch: 279 due dates, 53 pickup deadlines, 1 van run")
  expect screen.any(line => line.starts_with("Reopens Tue 19 Jan, returns not spread"))
  expect screen.any(line => line.starts_with("Tue 19 Jan 328 "))

  _ = desk.press("+++")
  expect [19, 20, 21, 22].map(day => desk.state.current().pile_on(jan(day)).total())
    == [135, 139, 135, 134]
}
