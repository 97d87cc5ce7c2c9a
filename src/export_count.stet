// How many exports there have been, and whether they're all still there.
//
// A gap in their numbers shows that one has gone. To notice if the newest has, or all of exports/,
// their count is kept outside it. That's written second, so it may be behind, but never ahead.
import io
import ./exports
import ./sheet { Problem }

const count_file = "export-count.txt"

// Returns how many exports there have been, and fails if any of them has gone.
pub fn read(folder: Path) -> Int {
  present = exports.numbers(folder) catch e { fail sheet.problem(e) }
  count_complete(present, read_file(folder))
}

fn count_complete(present: [Int], counted: Int) -> Int {
  claim if succeeds {
    result >= counted and every number in present { number <= result }
  }

  claim if succeeds {
    every number in 1..=result { present.has(number) }
  }

  last = max(present.max() else 0, counted)
  for number in 1..last + 1 {
    if not present.has(number) {
      advice = "Put it back, since it says what people have been told"
      fail Problem { message: "{exports.file(number)} is missing. {advice}" }
    }
  }

  last
}

fn read_file(folder: Path) -> Int {
  text = io.read_text("{folder}/{count_file}") catch e {
    if e.reason is :missing { return 0 }
    fail sheet.problem(e)
  }

  exports.parse_number(text.trim())
    else fail Problem { message: "{count_file}: this isn't a count" }
}

// Only writes the file if it doesn't have this count already.
pub fn save(folder: Path, count: Int) {
  is_current = (read_file(folder) == count) catch _ { false }
  if not is_current { io.save("{folder}/{count_file}", "{count}\n") }
}
