// Tags that have fallen off.
import server/scenarios
import ../helpers { at, fence, mixed, moving_bird, pulse, sending, still_tag, swinging, train }
import ../pulses { Signal }
import ./station {
  add_receiver, hours_in, ignore, lifetime, listen, report, rows, send, set_up_listening,
  set_up_station, stopover_endings, time_field, upload, with_server,
}

with scenarios

test "a fallen tag is listed, and neither its days on the ground nor its silence count as the bird's" {
  with_server(() => {
    set_up_station("a", 5m)
    moving = List.filled_by(120, i => pulse(5m * i, swinging(i), antenna: 0))
    lying = sending(10h, 60h + 5m, [-80], 5m, antenna: 0)
    expect send("dune", report(0h, 10h, moving)) == "OK"
    expect send("ann", "FALLEN") == "OK 0"

    expect send("dune", report(10h, 99h, lying)) == "OK"
    expect send("ann", "FALLEN") == "OK 1\na site=cape receiver=dune since={at(10h)} last={at(60h)}"
    expect send("ann", "STOPOVERS a")
      == "OK 1\na site=cape first={at(0h)} last={at(60h)} hours=10.00 visits=1 offline=0.00"
        + " ending=fallen since={at(10h)}"
  })
}

test "each fallen tag is listed, whatever its code or receiver, and no other is" {
  with_server(() => {
    set_up_station("")
    add_receiver("pier", :cape)
    for details in [
      "vireo REVI 7 300000",
      "thrush SWTH 42 300000",
      "wren HOWR 42 290000",
      "owl NSWO 8 300000",
    ] {
      expect send("ann", "TAG {details} {lifetime}") == "OK"
    }

    expect send("dune", report(0h, 60h, train(0h, 5m, 601), code: 42)) == "OK"
    expect send("pier", report(0h, 60h, train(2h, 5m, 601), code: 7)) == "OK"
    expect send("ann", "FALLEN")
      == "OK 2\nthrush site=cape receiver=dune since={at(0h)} last={at(50h)}"
        + "\nvireo site=cape receiver=pier since={at(2h)} last={at(52h)}"
    expect send("ann", "VISITS owl") == "OK 0" and send("ann", "VISITS wren") == "OK 0"
  })
}

test "a tie between two still spells goes by the sites' names, and not the receivers'" {
  with_server(() => {
    set_up_listening("a")
    add_receiver("ash", :pond)
    for receiver in ["dune", "ash"] {
      upload(receiver, 0h, 400h, moving_bird(0h, 10h + 10s) + still_tag(10h + 10s, 70h + 10s))
    }

    expect rows("FALLEN") == ["a site=cape receiver=dune since={at(10h + 10s)} last={at(70h)}"]
  })
}

test "a spell skips an outage that's long enough to split a stay" {
  with_server(() => {
    set_up_station("a")
    upload("dune", 0h, 40h, moving_bird(0h, 10h) + still_tag(10h, 40h))
    upload("dune", 300h, 400h, still_tag(300h, 330h))
    expect send("ann", "STOPOVERS a")
      == "OK 1\na site=cape first={at(0h)} last={at(40h - 10s)} hours=10.00 visits=1 offline=0.00"
        + " ending=fallen since={at(10h)}"
    expect send("ann", "FALLEN")
      == "OK 1\na site=cape receiver=dune since={at(10h)} last={at(330h - 10s)}"
  })
}

// The tag falls at hour 10, and its spell ends in a chain that's half an hour old at hour 58.
fn report_fresh_spell() {
  set_up_station("a")
  upload("dune", 0h, 58h, moving_bird(0h, 10h) + still_tag(10h, 57h) + still_tag(57h + 30m, 58h))
}

test "a fall isn't listed while a fence could still undo it" {
  with_server(() => {
    report_fresh_spell()
    expect send("ann", "FALLEN") == "OK 0"
    expect stopover_endings() == ["cape hours=58.00 visits=2 offline=0.00 ending=open"]

    upload("dune", 58h, 59h + 54m, still_tag(58h, 59h + 54m))
    expect send("ann", "FALLEN") == "OK 0"
  })
}

test "a fall is listed two hours after its spell's last hour, and a fence then leaves it alone" {
  with_server(() => {
    report_fresh_spell()
    upload("dune", 58h, 59h + 54m, still_tag(58h, 59h + 54m))
    upload("dune", 59h + 54m, 60h, still_tag(59h + 54m, 60h))
    listed = "OK 1\na site=cape receiver=dune since={at(10h)} "
    expect send("ann", "FALLEN").starts_with(listed)

    upload("dune", 60h, 200h, mixed([still_tag(60h, 72h), fence(60h + 300ms, 66h)]))
    expect send("ann", "FALLEN").starts_with(listed)
    expect stopover_endings()
      == ["cape hours=10.00 visits=3 offline=0.00 ending=fallen since={at(10h)}"]
  })
}

test "a still spell skips the hours that are ignored" {
  with_server(() => {
    set_up_listening("a")
    upload("dune", 0h, 400h, moving_bird(0h, 10h) + still_tag(10h, 70h))
    ignore("dune", 30h, 40h)
    expect rows("FALLEN") == ["a site=cape receiver=dune since={at(10h)} last={at(70h - 10s)}"]

    // That leaves under 48 still hours.
    ignore("dune", 40h, 44h)
    expect rows("FALLEN") == []
  })
}

test "ignoring all that comes after a spell doesn't take its fall back, or list it sooner" {
  with_server(() => {
    set_up_station("a")
    ignore("dune", 58h, 999_999h)
    upload("dune", 0h, 59h, moving_bird(0h, 10h) + still_tag(10h, 59h))
    expect rows("FALLEN") == []
    listen("dune", 59h, 60h)
    expect rows("FALLEN") == ["a site=cape receiver=dune since={at(10h)} last={at(58h - 10s)}"]
  })
}

// ## Drawn mishaps

// What can become of a tag on the ground. None of it is movement or a flight.
type Mishap = unheard | outage | same_level | fainter | new_level_each_hour | few_pulses | stirred
type Hours = u8 where 1 <= it <= 30
data Episode { at_cape: Mishap, at_pond: Mishap, hours: Hours }
type Episodes = List<Episode> where it.size <= 4

// Reports on a tag that sends every 5 minutes.
fn report_mishap(receiver: Str, mishap: Mishap, from: Duration, hours: Hours) {
  if mishap is :outage { return }
  heard = List.filled_by(12 * Int(hours), i => i).filter_map(i => {
    signal = match mishap {
      :unheard | :outage => return none
      :same_level => -80
      :fainter => -88
      :new_level_each_hour => swinging(i / 12)
      :few_pulses => if i % 4 == 0 { swinging(i) } else { return none }
      :stirred => if i / 12 % 3 == 0 { -80 } else { swinging(i) }  // For two hours at most.
    }

    some(pulse(from + 5m * i, Signal(signal), antenna: 0))
  })

  expect send(receiver, report(from, from + 1h * hours, heard)) == "OK"
}

test "whatever is heard of a tag on the ground, the bird's stay ended when it fell" (
  episodes: Episodes,
) {
  set_time_limit(120s)
  with_server(() => {
    set_up_station("a", 5m)
    add_receiver("pier", :pond)
    moving = List.filled_by(120, i => pulse(5m * i, swinging(i), antenna: 0))
    expect send("dune", report(0h, 10h, moving)) == "OK"
    report_mishap("dune", :same_level, 10h, 24)
    report_mishap("dune", :same_level, 34h, 24)
    report_mishap("pier", :few_pulses, 0h, 30)

    var now = 58h, reported = 58h
    for episode in episodes {
      report_mishap("dune", episode.at_cape, now, episode.hours)
      report_mishap("pier", episode.at_pond, now, episode.hours)
      now += 1h * episode.hours
      if episode.at_cape is not :outage { reported = now }

      fallen = send("ann", "FALLEN")
      if reported < 60h {
        expect fallen == "OK 0"
        continue
      }

      expect fallen.starts_with("OK 1\na site=cape receiver=dune since=")
      since = time_field(fallen, "since")
      expect at(9h) <= since <= at(11h)

      stopovers = send("ann", "STOPOVERS a")
      expect stopovers.starts_with("OK 2\n")
      for line in stopovers.lines()[1..] {
        expect line.ends_with(" ending=fallen since={since}")
        expect 9.0 <= hours_in(line) <= 11.0
      }
    }
  })
}
