import ./office { Desk, choose_central, list_pickups }

with Fs, Disk, FileInfo, FileControl = office.bare_county()

// Closes Eastside on the 13th, where these books are waiting, and returns the lines that l shows.
fn listed(ids: [Text], has_host: Bool = true, columns: Int = 80) -> List<Text> {
  list_pickups(ids.map(id => "{id},Eastside,#11,,#13,3"))
  var desk = Desk.new(size: (columns, 24))
  desk.press(if has_host { "c{choose_central}l" } else { "cl" })
}

test "barcodes and dates are whole at 80 columns, even when books are sent" {
  expect listed(["31234000123456", "31234000123999"])[2..7] == [
    "Eastside Hours Wed 13 Jan 2027 09:00-17:00 closed",
    "Eastside Transfer 31234000123456 Mon 11 Jan 2027 Wed 13 Jan 2027 Central",
    "Eastside Transfer 31234000123999 Mon 11 Jan 2027 Wed 13 Jan 2027 Central",
    "Eastside Pickup 31234000123456 Wed 13 Jan 2027 Fri 15 Jan 2027",
    "Eastside Pickup 31234000123999 Wed 13 Jan 2027 Fri 15 Jan 2027",
  ]
}

test "an id of any length keeps its end, and one of up to 15 is whole from 80 columns" {
  (length, width) = (each(3, 14, 15, 16, 19, 40), each(60, 79, 80, 81, 120))
  count = each(2, 30)  // The longer list scrolls.
  ids = List.filled_by(count, at => "{at.zero_pad(2)}".pad_start(length, 'B'))
  lines = listed(ids, each(true, false), width)
  for at in 0..2 {
    shown = lines[3 + at].words().list()[2]
    expect shown.size >= 3 and ids[at].ends_with(shown.trim_prefix("…"))
    expect shown == ids[at] or (shown.starts_with("…") and (length > 15 or width < 80))
    expect lines[3 + at].count(" Jan 2027") == 2
  }

  if width >= 80 {
    expect lines[2].starts_with("Eastside Hours Wed 13 Jan 2027 ")
  }
}

test "an id keeps its end, however wide its characters are drawn" {
  start = each("書", "e\u{301}", "x\x01", "x\t").repeat(20)
  expect listed(["{start}END"])[3].contains("END Mon 11 Jan 2027")
}

test "a longer id is whole if there's room" {
  (length, has_host, width) = each((18, false, 80), (25, true, 120))
  id = "7".repeat(length)
  expect listed([id], has_host, width)[3].contains(" {id} ")
}

test "a date that doesn't fit keeps its start, so the 13th can't be read as the 3rd" {
  expect listed([], false, 60)[2].starts_with("Eastside Hours Wed 13")
}
