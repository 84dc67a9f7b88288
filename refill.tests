import system { FakeDisk }
import ./src/routes { FakeFloor, Travel, route }

with Travel = FakeFloor {}, Fs, Disk, FileInfo, FileControl = FakeDisk.new()

const noon = Moment.epoch() + 12h

fn slot_named(id: Str) -> Slot { Slot { id, bin_size: 100, unloading: 30s } }

fn write_logs() {
  Fs.write_file(
    "logs/cards.csv",
    """
      time,slot,quantity,event
      1970-01-01T11:40:00Z,bolts,,empty
      1970-01-01T11:41:00Z,nuts,,empty
      1970-01-01T11:42:00Z,rivets,,empty
      """,
  )
  Fs.write_file(
    "logs/picks.csv",
    """
      time,slot,quantity,event
      1970-01-01T11:50:00Z,bolts,60,pick
      1970-01-01T11:55:00Z,nuts,99,pick
      1970-01-01T11:59:00Z,nu
      """,
  )
}

fn plan_at_noon() -> Plan {
  ids: List<Text> = ["pins", "bolts", "nuts"]
  plan_refills("logs", ids.map(id => slot_named(id)), [route("Ann", 4, ids)], noon, 30m)
}

test "a folder of logs becomes a plan" {
  write_logs()
  plan = plan_at_noon()

  // The 40 bolts that are left last 20 minutes, at 60 in half an hour.
  expect plan.forecasts.map(forecast => forecast.stock)
    == [:two_bins, :second_bin(40), :second_bin(1)]
  [only] = plan.timetables[0].loops else panic("one loop is enough")
  expect only.departs_at == noon
  expect only.stops.map(stop => (stop.slot, stop.margin)) == [("bolts", 17m + 30s)]

  expect plan.unsaveable == [Unsaveable { slot: "nuts", slot_index: 2, shortfall: :minutes(4) }]
  expect plan.unknown_slots == ["rivets"]
  expect plan.unfinished_logs == ["picks.csv"]
}

test "a failing disk gives a failure or the whole plan, and never part of one" {
  write_logs()
  expected = plan_at_noon()
  simulate(() => {
    plan = plan_at_noon() catch LogProblem(problem) {
      expect problem is :unreadable(_, _)
      return
    }

    expect plan == expected
  })
}
