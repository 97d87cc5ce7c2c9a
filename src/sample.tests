import ./fixtures { jan }
import ./folder
import ./office

with Fs, Disk, FileInfo, FileControl = office.stocked_county()

test "the sample loads with nothing to export, whatever the weekday" {
  run_as_written()
  write("demo", jan(each(4..11)))
  branches = folder.load("demo").branches
  expect branches.size == 5 and branches.all(branch => branch.changes.is_empty())
}

test "the sample is never written among other files" {
  run_as_written()
  expect write("county", jan(4)) fails io.Error { reason: :not_empty, .. }
}
