// Values that several modules' tests share.
import system { FakeDisk }
import ./calendar { Calendar, Exception }
import ./days { Day }
import ./hours { Hours, Span }
import ./records { Checkout, VanRun }

// A day of January 2027, in which the 4th is a Monday. Larger numbers run on into February.
pub fn jan(day: Int) -> Day { 20_818 + day }

pub const nine_to_five: Hours = :open(Span { opens: 9 * 60, closes: 17 * 60 })
pub const mornings: Hours = :open(Span { opens: 9 * 60, closes: 12 * 60 })

pub fn closure(first: Int, last: Int) -> Exception {
  Exception { first: jan(first), last: jan(last), hours: :closed }
}

pub fn opening(first: Int, last: Int) -> Exception {
  Exception { first: jan(first), last: jan(last), hours: mornings }
}

// A branch that usually opens from Monday to Saturday.
pub fn six_days(exceptions: [Exception] = []) -> Calendar {
  var weekly = [nine_to_five; 7]
  weekly[6] = :closed
  Calendar { weekly, exceptions }
}

pub fn due_on(january_days: [Int]) -> List<Checkout> {
  List.filled_by(january_days.size, at => Checkout { id: "C{at + 1}", due: jan(january_days[at]) })
}

pub fn van(day: Int) -> VanRun { VanRun { id: "V{day}", day: jan(day), returns: 2 } }

pub const hours_csv = """
  branch,mon,tue,wed,thu,fri,sat,sun
  Eastside,9-17,9-17,9-17,9-17,9-17,9-17,closed
  Mill Road,closed,10-18,10-18,10-18,10-18,9:30-13,closed

  """

pub const checkouts_csv = """
  id,branch,due
  C1,Eastside,2027-01-09
  C2,Eastside,2027-01-11
  C3,Eastside,2027-01-13
  C4,Eastside,2027-01-16
  C5,Eastside,2027-01-18
  C6,Mill Road,2027-01-12

  """

pub const vans_csv = """
  id,branch,date,returns
  V1,Eastside,2027-01-13,2
  V1,Mill Road,2027-01-13,1
  V2,Eastside,2027-01-20,2

  """

pub const pickups_csv = """
  id,branch,ready,van,deadline,open_days
  P1,Eastside,2027-01-07,,2027-01-13,6
  P2,Eastside,,V1,2027-01-19,6

  """

// A disk whose folder county/ has two branches.
pub fn county_disk() -> FakeDisk {
  var disk = FakeDisk.new()
  disk.write_file("county/hours.csv", hours_csv)
  disk.write_file("county/checkouts.csv", checkouts_csv)
  disk.write_file("county/vans.csv", vans_csv)
  disk.write_file("county/pickups.csv", pickups_csv)
  disk
}

// The files of a county with Eastside alone, and these days of January for two books and a pickup.
pub fn eastside_lists(c1: Int = 13, c2: Int = 14, p1: Int = 13) -> List<(Text, Text)> {
  [
    ("county/hours.csv", hours_csv.lines()[..2].join("\n")),
    ("county/checkouts.csv", "id,branch,due\nC1,Eastside,2027-01-{c1}\nC2,Eastside,2027-01-{c2}"),
    ("county/vans.csv", "id,branch,date,returns"),
    (
      "county/pickups.csv",
      "id,branch,ready,van,deadline,open_days\nP1,Eastside,2027-01-11,,2027-01-{p1},3",
    ),
  ]
}
