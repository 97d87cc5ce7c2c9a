import ./office { Desk, escape, screen_after }

with Fs, Disk, FileInfo, FileControl = office.bare_county()

test "? explains the keys" {
  expect screen_after("?").has("  u       undo, as far back as the last export")
  expect screen_after("?" + each("?", escape)) == screen_after("")
}

test "? explains b" {
  var desk = Desk.new()
  expect desk.press("?").has("e export the changes: y for all, or b for just the cursor's branch")
}

test "? explains hosting, and how to start it partway" {
  var desk = Desk.new()
  help = desk.press("?").join(" ")
  expect help.contains("n choose a closure's host: a neighbor that takes its reserved books")
  expect help.contains("to start hosting partway, close the remaining days again")
}

test "the help says how to reopen early, and still fits on the screen" {
  var desk = Desk.new()
  help = desk.press("?").join(" ")
  expect help.contains("to reopen early, press it on today") and help.contains("9-13*")
}
