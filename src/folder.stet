// Loads the county from the files in its folder.
import csv
import ./branch { Branch, Branches }
import ./calendar { Calendar }
import ./hours { Hours }
import ./sheet { BadRow, Problem }

data HoursRow is csv.Csv {
  branch: Text,
  mon: Hours,
  tue: Hours,
  wed: Hours,
  thu: Hours,
  fri: Hours,
  sat: Hours,
  sun: Hours,
}

// What has been read so far for one branch.
type Draft { calendar: Calendar }

type Drafts = Map<Text, Draft>

pub fn load(folder: Path) -> Branches {
  drafts = read_hours(folder)
  branches = drafts.map((name, draft) => Frozen.of(Branch.new(name, draft.calendar)))
  Branches.of(branches) else fail Problem { message: "hours.csv lists no branches" }
}

fn read_hours(folder: Path) -> Drafts {
  var drafts = Map<Text, Draft>()
  sheet.each_row<HoursRow>(folder, "hours.csv", row => {
    weekly = [row.mon, row.tue, row.wed, row.thu, row.fri, row.sat, row.sun]
    if drafts.has(row.branch) { fail BadRow { reason: "{row.branch} is listed twice" } }
    if weekly.all(day => day is :closed) { fail BadRow { reason: "{row.branch} never opens" } }
    drafts[row.branch] = Draft { calendar: Calendar { weekly } }
  })

  drafts
}
