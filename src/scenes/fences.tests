// Birds that are heard beside an electric fence.
import server/scenarios
import ../helpers { at, fence, moving_bird, still_tag }
import ./station {
  field, hear, hours_in, ignore, listen, only_stopover_at_cape, rows, set_up_listening,
  set_up_station, stay_lengths, time_field, upload, with_server,
}

with scenarios

test "a fence keeps a stay open" {
  with_server(() => {
    set_up_station("a")
    hear("a", 0h, 10h)
    upload("dune", 0h, 40h, fence(20h + 300ms, 22h))
    expect stay_lengths() == ["least=10.00 most=unknown why=noise"]
  })
}

test "an ignored fence isn't noise, but its hours don't show a departure either" {
  with_server(() => {
    set_up_station("a")
    hear("a", 0h, 10h)
    upload("dune", 0h, 40h, fence(20h + 300ms, 22h))
    ignore("dune", 20h, 22h)
    expect stay_lengths() == ["least=10.00 most=unknown why=outage receivers=dune"]
    listen("dune", 40h, 46h)
    expect stay_lengths() == ["least=10.00 most=22.00"]
  })
}

// ## Fences whose ticks fall on a tag's beats

// Every tenth pulse of a 9.7 s tag is on a whole second.
test "a fence that's on as a bird leaves adds no hours, and doesn't lose its flight" {
  set_time_limit(120s)
  (switched_on, least) = each((240h, 239.9), (239h + 30m, 239.4))
  with_server(() => {
    set_up_listening("a", 9.7s)
    hear("a", 0h, 240h, interval: 9.7s)
    hear("a", 243h, 245h, "marsh", interval: 9.7s)
    upload("dune", switched_on, 253h, fence(switched_on, 252h + 1s))
    line = only_stopover_at_cape()
    expect least <= hours_in(line) <= 240.1
    expect line.ends_with(" ending=gone by={at(243h)} heading=S bearing=199 to=bay")
  })
}

test "a fence that's on as a bird arrives adds no hours" {
  set_time_limit(120s)
  with_server(() => {
    set_up_listening("a", 9.7s)
    upload("dune", 0h, 13h, fence(0h, 12h + 1s))
    hear("a", 11h + 30m, 240h, interval: 9.7s)
    expect 227.9 <= hours_in(only_stopover_at_cape()) <= 228.6
  })
}

// The tag falls at hour 10, and is listed before a fence is on from 100 to 104.
fn report_fence_over_fallen_tag() {
  set_up_station("a")
  upload("dune", 0h, 100h, moving_bird(0h, 10h + 10s) + still_tag(10h + 10s, 100h))
  expect rows("FALLEN").map(row => time_field(row, "since")) == [at(10h + 10s)]
  upload("dune", 100h, 400h, still_tag(100h, 140h + 10s))
  upload("dune", 100h, 105h, fence(100h, 104h + 1s, [-55, -65, -75]))
}

test "a fence on a fallen tag's beats doesn't take the fall back" {
  set_time_limit(120s)
  with_server(() => {
    report_fence_over_fallen_tag()
    expect rows("FALLEN").map(row => time_field(row, "since")) == [at(10h + 10s)]
    line = only_stopover_at_cape()
    expect field(line, "hours") == "10.00" and field(line, "ending") == "fallen"
  })
}

test "movement after a fence still takes a fall back" {
  set_time_limit(120s)
  with_server(() => {
    report_fence_over_fallen_tag()
    hear("a", 140h, 150h)
    line = only_stopover_at_cape()
    expect rows("FALLEN") == []
      and field(line, "hours") == "150.00"
      and field(line, "ending") == "left"
  })
}

test "a bird that stays through a fence on its beats has one stopover" {
  set_time_limit(120s)
  with_server(() => {
    set_up_listening("a")
    hear("a", 0h, 140h)
    upload("dune", 100h, 105h, fence(100h, 104h + 1s, [-55, -65, -75]))
    line = only_stopover_at_cape()
    expect field(line, "hours") == "140.00" and field(line, "ending") == "left"
  })
}
