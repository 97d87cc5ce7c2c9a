// Where a van run is expected, once it has been exported and a newer list has rebooked it.
import ./fixtures { jan }
import ./folder
import ./office { Desk, exported, left, list_pickups, list_vans, right, write_export }

with Fs, Disk, FileInfo, FileControl = office.bare_county()

fn list_van(day: Int) { list_vans(["V1,Eastside,#{day},5"]) }

test "a rebooked van stays on the day that the list and the newest export both give it" {
  list_van(13)
  var desk = Desk.new()
  _ = desk.press("ceyxey")

  list_van(12)
  list_pickups(["P2,Eastside,,V1,#14,3"])
  desk = Desk.new()
  _ = desk.press("{left}cey")

  list_van(13)
  list_pickups(["P2,Eastside,,V1,#15,3"])
  desk = Desk.new()
  expect desk.state.change_count() == 0 and desk.state.current().pile_on(jan(13)).total() == 5
  _ = desk.press(" {right}cey")
  expect exported(4)[3..] == ["extra_van,Eastside,V1,#13,#15", "pickup,Eastside,P2,#15,#18"]

  desk = Desk.new()
  expect desk.state.change_count() == 0 and desk.state.current().dates.deliveries == [jan(15)]
}

type VanDay = Int where 11 <= it <= 16
type VanMove { was: VanDay, now: VanDay, is_extra: Bool } where was < now
type VanMoves = List<VanMove> where it.size <= 6

test "whatever was exported of a van, the newest row that has its listed day settles it" (
  history: VanMoves,
) {
  for at, moved in history {
    kind = if moved.is_extra { "extra_van" } else { "van" }
    write_export(at + 1, [
      "{kind},Eastside,V1,#{moved.was},#{moved.now}",
      "van,Eastside,V2,#12,#13",
      "van,Central,V1,#13,#14",
    ])
  }

  for listed in 11..=16 {
    list_van(listed)
    found = folder.load("county").branches[1].dates.deliveries[0] - jan(0)
    if history.last()?.now == listed { expect found == listed }

    newest = history.find_last_where(moved => moved.was == listed or moved.now == listed) else {
      expect found == listed
      continue
    }

    var day = history[newest].now
    for later in history[newest + 1..] {
      if later.was == day { day = later.now }
    }

    expect found == day
  }
}
