import ./fixtures
import ./office { Desk, clear_lists, down, list_pickups }

with Fs, Disk, FileInfo, FileControl = fixtures.county_disk()

// Closes Eastside on the 13th, where these books are waiting, and returns the lines that l shows.
fn listed(ids: [Text], has_host: Bool = true, columns: Int = 80) -> List<Text> {
  run_as_written()
  clear_lists()
  list_pickups(ids.map(id => "{id},Eastside,#11,,#13,3"))
  var desk = Desk.new(columns: columns)
  desk.press(if has_host { "cn{down}\rl" } else { "cl" })
}

test "barcodes and dates are whole at 80 columns, even when books are sent" {
  expect listed(["31234000123456", "31234000123999"])[2..7] == [
    "Eastside Hours Wed 13 Jan 2027 09:00-17:00 closed",
    "Eastside Transfer 31234000123456 Mon 11 Jan 2027 Wed 13 Jan 2027 Central",
    "Eastside Transfer 31234000123999 Mon 11 Jan 2027 Wed 13 Jan 2027 Central",
    "Eastside Pickup 31234000123456 Wed 13 Jan 2027 Fri 15 Jan 2027",
    "Eastside Pickup 31234000123999 Wed 13 Jan 2027 Fri 15 Jan 2027",
  ]
}
