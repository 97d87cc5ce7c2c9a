import ./office {
  Desk, choose_central, close_days, down, escape, list_pickups, right, screen_after,
}

with Fs, Disk, FileInfo, FileControl = office.bare_county()

test "l lists every change at every branch"
    with Fs, Disk, FileInfo, FileControl = office.stocked_county() {
  rows = screen_after(right + "a" + right + "cl")[2..14].map(line => line.words().list().join(" "))
  expect rows == [
    "Eastside Hours Tue 12 Jan 2027 09:00-17:00 closed",
    "Eastside Hours Wed 13 Jan 2027 09:00-17:00 closed",
    "Eastside Van load V1 Wed 13 Jan 2027 Wed 20 Jan 2027",
    "Eastside Pickup P1 Wed 13 Jan 2027 Fri 15 Jan 2027",
    "Eastside Pickup P2 Tue 19 Jan 2027 Tue 26 Jan 2027",
    "Eastside Due date C3 Wed 13 Jan 2027 Thu 14 Jan 2027",
    "Mill Road Hours Tue 12 Jan 2027 10:00-18:00 closed",
    "Mill Road Hours Wed 13 Jan 2027 10:00-18:00 closed",
    "Mill Road Extra van V1 Wed 13 Jan 2027 Thu 14 Jan 2027",
    "Mill Road Due date C6 Tue 12 Jan 2027 Thu 14 Jan 2027",
    "",
    "",
  ]
  expect screen_after("l").has("Nothing has changed.")
  expect screen_after("l" + escape) == screen_after("")
}

test "a long list scrolls to its last change"
    with Fs, Disk, FileInfo, FileControl = office.stocked_county() {
  expect not screen_after(close_days(6) + "l", (80, 9)).any(line => line.contains("C4"))
  expect screen_after(close_days(6) + "l" + down.repeat(11), (80, 9))
    .any(line => line.contains("C4"))
}

// Closes Eastside on the 13th, where these books are waiting, and returns the lines that l shows.
fn listed(ids: [Text], has_host: Bool = true, columns: Int = 80) -> List<Text> {
  list_pickups(ids.map(id => "{id},Eastside,#11,,#13,3"))
  var desk = Desk.new(size: (columns, 24))
  desk.press(if has_host { "c{choose_central}l" } else { "cl" })
}

test "barcodes and dates are whole at 80 columns, even when books are sent" {
  expect listed(["31234000123456", "31234000123999"])[2..7] == [
    "Eastside Hours Wed 13 Jan 2027 09:00-17:00 closed",
    "Eastside Transfer 31234000123456 Mon 11 Jan 2027 Wed 13 Jan 2027 Central",
    "Eastside Transfer 31234000123999 Mon 11 Jan 2027 Wed 13 Jan 2027 Central",
    "Eastside Pickup 31234000123456 Wed 13 Jan 2027 Fri 15 Jan 2027",
    "Eastside Pickup 31234000123999 Wed 13 Jan 2027 Fri 15 Jan 2027",
  ]
}

test "an id of any length keeps its end, and one of up to 15 is whole from 80 columns" {
  (length, width) = (each(3, 14, 15, 16, 19, 40), each(60, 79, 80, 81, 120))
  count = each(2, 30)  // The longer list scrolls.
  ids = List.filled_by(count, at => "{at.zero_pad(2)}".pad_start(length, 'B'))
  lines = listed(ids, each(true, false), width)
  for at in 0..2 {
    shown = lines[3 + at].words().list()[2]
    expect shown.size >= 3 and ids[at].ends_with(shown.trim_prefix("…"))
    expect shown == ids[at] or (shown.starts_with("…") and (length > 15 or width < 80))
    expect lines[3 + at].count(" Jan 2027") == 2
  }

  if width >= 80 {
    expect lines[2].starts_with("Eastside Hours Wed 13 Jan 2027 ")
  }
}

test "an id keeps its end, however wide its characters are drawn" {
  start = each("書", "e\u{301}", "x\x01", "x\t").repeat(20)
  expect listed(["{start}END"])[3].contains("END Mon 11 Jan 2027")
}

test "a longer id is whole if there's room" {
  (length, has_host, width) = each((18, false, 80), (25, true, 120))
  id = "7".repeat(length)
  expect listed([id], has_host, width)[3].contains(" {id} ")
}

test "a date that doesn't fit keeps its start, so the 13th can't be read as the 3rd" {
  expect listed([], false, 60)[2].starts_with("Eastside Hours Wed 13")
}
