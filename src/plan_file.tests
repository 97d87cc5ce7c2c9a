import ./folder
import ./office { all_closed, complaint_with, hours_csv, left }

with Fs, Disk, FileInfo, FileControl = office.stocked_county()

test "damaged exceptions are refused, and not dropped" {
  row = each(
    "Eastside,2027-01-12,2027-01-11,closed,1",
    "Eastside,2027-01-11,2027-01-11,closed,0",
    "Westside,2027-01-11,2027-01-11,closed,1",
    "Eastside,2027-01-11,2027-01-11,,1",
    "Eastside,2027-01-11,2027-01-12,widen,1",
    "Eastside,2027-01-11,2027-01-11,narrow,2",
  )
  expect complaint_with("exceptions.csv", "branch,first,last,hours,spread\n{row}")
    .contains("line 2")
}

test "a host is refused with its line, unless it's a closure's and is another branch that opens" {
  Fs.write_file("county/hours.csv", hours_csv + "Depot{all_closed}")
  (entry, host, reason) = each(
    ("closed", "Nowhere", `hours.csv has no branch "Nowhere"`),
    ("closed", "Eastside", "Eastside can't be its own host"),
    ("closed", "Depot", `hours.csv marks "Depot" as having left`),
    ("9-12", "Mill Road", "only a closure can have a host"),
    ("widen", "Mill Road", "only a closure can have a host"),
  )
  row = "Eastside,2027-01-11,2027-01-11,{entry},1,{host}"
  expect complaint_with("exceptions.csv", "branch,first,last,hours,spread,host\n{row}")
    == "exceptions.csv: line 2: {reason}"
}

test "a closure's host is saved as it was read" {
  rows = [
    "branch,first,last,hours,spread,host",
    "Eastside,2027-01-11,2027-01-12,closed,2,Mill Road",
    "Eastside,2027-01-12,2027-01-12,09:00-12:00,1,",
    "Mill Road,2027-01-14,2027-01-14,closed,1,",
  ]
  expect complaint_with("exceptions.csv", rows.join("\n")) == "none"
  expect encode(folder.load("county").branches).lines() == rows
}
