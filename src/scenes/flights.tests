// Birds that turn up far away, and far signals that aren't them.
import random
import server/scenarios
import ../helpers { at, moving_bird, pump, still_tag, train }
import ../pulses { Pulse }
import ./station {
  add_receiver, field, from_field, hear, ignore, listen, only_stopover_at_cape, report, rows, send,
  set_up_listening, set_up_station, stopover_endings, upload, with_server,
}

with scenarios

test "a bird that turns up down the coast has left" {
  with_server(() => {
    set_up_station("a", 5s)
    expect send("dune", report(0h, 4h, train(1h - 15s, 5s, 4))) == "OK"
    expect send("marsh", report(0h, 4h, train(3h, 5s, 4))) == "OK"
    ["OK 2", cape, bay] = send("ann", "STOPOVERS a").lines() else panic("two stopovers")
    expect cape.starts_with("a site=cape")
      and cape.ends_with("ending=left heading=S bearing=199 to=bay")
    expect bay.starts_with("a site=bay") and bay.ends_with("ending=open")
  })
}

test "of two far sites that first hear a bird at the same instant, the nearer gives the heading" {
  (lead, ending) = each(
    (0ms, "ending=left heading=S bearing=199 to=bay"),
    (1ms, "ending=left heading=NE bearing=34 to=arch"),
  )

  with_server(() => {
    set_up_listening("a")
    add_receiver("ash", :arch)
    listen("ash", 0h, 400h)
    hear("a", 0h, 10h)
    hear("a", 13h, 14h, "marsh")
    hear("a", 13h - lead, 14h - lead, "ash")
    expect from_field(only_stopover_at_cape(), "ending") == ending
  })
}

test "a far visit doesn't cut a stay in two if the bird is home again too soon" {
  with_server(() => {
    set_up_station("a")
    upload("dune", 0h, 400h, moving_bird(0h, 10h) + moving_bird(11h + 6m, 20h))
    upload("marsh", 0h, 400h, moving_bird(11h, 11h + 3m))
    expect stopover_endings() == [
      "cape hours=20.00 visits=2 offline=0.00 ending=left",
      "bay hours=0.05 visits=1 offline=0.00 ending=left",
    ]
  })
}

test "a flight isn't watched if some of it is ignored at the site that was left" {
  with_server(() => {
    set_up_listening("a")
    hear("a", 0h, 10h)
    hear("a", 13h, 14h, "marsh")
    ignore("dune", 11h, 12h)
    expect stopover_endings()[0].ends_with(" ending=gone by={at(13h)} heading=S bearing=199 to=bay")
  })
}

// ## Flights and falls

// The tag falls at hour 10. In a pause, the bay hears three minutes of its code.
fn report_far_visit(back: Duration) {
  set_up_station("a")
  upload("dune", 0h, 400h, moving_bird(0h, 10h) + still_tag(10h, 100h) + still_tag(back, 140h))
  upload("marsh", 0h, 400h, moving_bird(101h, 101h + 3m))
}

test "a far visit takes back no fall if the tag is home again too soon" {
  with_server(() => {
    report_far_visit(back: 101h + 6m)
    expect stopover_endings() == [
      "cape hours=10.00 visits=2 offline=0.00 ending=fallen since={at(10h)}",
      "bay hours=0.05 visits=1 offline=0.00 ending=left",
    ]
    expect send("ann", "FALLEN")
      == "OK 1\na site=cape receiver=dune since={at(10h)} last={at(140h - 10s)}"
  })
}

test "a far visit is a flight if there was time to get back" {
  with_server(() => {
    report_far_visit(back: 101h + 30m)
    expect stopover_endings() == [
      "cape hours=100.00 visits=1 offline=0.00 ending=left heading=S bearing=199 to=bay",
      "bay hours=0.05 visits=1 offline=0.00 ending=left heading=N bearing=18 to=cape",
      "cape hours=38.50 visits=1 offline=0.00 ending=left",
    ]
    expect send("ann", "FALLEN") == "OK 0"
  })
}

test "a fall stands again once the false flight that took it back is ignored" {
  with_server(() => {
    report_far_visit(back: 101h + 30m)
    expect rows("FALLEN") == []
    ignore("marsh", 101h, 102h)
    expect stopover_endings()
      == ["cape hours=10.00 visits=2 offline=0.00 ending=fallen since={at(10h)}"]
  })
}

// ## Signals that run on across an outage

// The receiver listens from hour 0 to 400, except from `off` to `back`.
fn upload_with_outage(receiver: Str, off: Duration, back: Duration, sent: [Pulse]) {
  upload(receiver, 0h, off, sent)
  upload(receiver, back, 400h, sent)
}

fn thirty_hours(offline: Str) -> Text {
  "a site=cape first={at(0h)} last={at(30h)} hours=30.00 visits=2 offline={offline} ending=left"
}

test "a far pump that's heard again after an outage or ignored time is no flight" {
  with_server(() => {
    set_up_station("a")
    listen("dune", 0h, 400h)
    for from in [0h, 20h] { hear("a", from, from + 10h) }
    if each(false, true) {
      upload("marsh", 0h, 400h, pump(5h, 30h + 1m))
      ignore("marsh", 11h, 11h + 15m)
    } else {
      upload_with_outage("marsh", 11h, 11h + 15m, pump(5h, 30h + 1m))
    }

    expect only_stopover_at_cape() == thirty_hours(offline: "0.00")
    expect rows("VISITS a").count(line => field(line, "receiver") == "marsh") == 2
  })
}

test "a power cut at both sites is no flight" {
  with_server(() => {
    set_up_station("a")
    upload_with_outage("dune", 10h, 12h, moving_bird(0h, 30h + 10s))
    upload_with_outage("marsh", 10h, 11h, pump(5h, 30h + 1m))
    expect only_stopover_at_cape() == thirty_hours(offline: "2.00")
  })
}

test "a far pump that starts during an outage is no flight, if the bird is heard on both sides" {
  with_server(() => {
    set_up_station("a")
    upload_with_outage("dune", 10h, 12h, moving_bird(0h, 30h + 10s))
    upload("marsh", 0h, 400h, pump(11h, 30h + 1m))
    expect only_stopover_at_cape() == thirty_hours(offline: "2.00")
  })
}

test "a visit is a new arrival if its receiver listened for over 10 minutes since the last" {
  (last_tick, ending) =
    each((10h + 49m, " ending=left heading=S bearing=199 to=bay"), (10h + 50m, " ending=left"))

  with_server(() => {
    set_up_station("a")
    listen("dune", 0h, 400h)
    hear("a", 0h, 10h)
    sent = pump(5h, last_tick + 1m) + moving_bird(13h, 20h + 10s)
    upload_with_outage("marsh", 11h, 13h, sent)
    expect only_stopover_at_cape().ends_with(ending)
    [_, bay] = rows("STOPOVERS a") else panic("two stopovers")
    expect field(bay, "site") == "bay" and field(bay, "visits") == "2"
  })
}

test "a trip away and back is missed if the site that was left listened for 10 minutes or less" {
  with_server(() => {
    set_up_station("a")
    listen("marsh", 0h, 400h)
    hear("a", 12h, 13h, "marsh")
    sent = moving_bird(0h, 10h + 10s) + moving_bird(16h, 20h + 10s)
    upload_with_outage("dune", 10h, 15h + 50m, sent)
    expect from_field(only_stopover_at_cape(), "hours")
      == "hours=20.00 visits=2 offline=5.83 ending=left"

    listen("dune", 15h + 49m, 15h + 50m)
    expect stopover_endings().filter(line => line.starts_with("cape ")) == [
      "cape hours=10.00 visits=1 offline=0.00 ending=gone by={at(12h)} heading=S bearing=199 to=bay",
      "cape hours=4.00 visits=1 offline=0.00 ending=left",
    ]
  })
}

// Reports 32 hours, by the half hour. Some of those are off or ignored, but none that's in `kept`.
fn report_with_gaps(edit rng: random.Rng, receiver: Str, sent: [Pulse], kept: [Int]) {
  percent_lost = rng.below(80)
  for slot in 0..64 {
    (from, to) = (30m * slot, 30m * (slot + 1))
    if not kept.has(slot) and rng.below(100) < percent_lost {
      if rng.below(2) == 0 { continue }
      ignore(receiver, from, to)
    }

    upload(receiver, from, to, sent)
  }
}

test "whatever is off or ignored at either site, signals that run on make no flight" (seed: u64) {
  set_time_limit(120s)
  with_server(() => {
    set_up_station("a")
    var rng = random.new(seed)

    // The bird is out of range from 10 to 20, and a far pump starts before that. Each is heard at
    // its start and its end, and the bird also as its pause begins.
    pump_slot = rng.below(19)
    report_with_gaps(edit rng, "dune", pump(0h, 10h + 1m) + pump(20h, 30h + 1m), kept: [0, 19, 59])
    report_with_gaps(edit rng, "marsh", pump(30m * pump_slot, 30h + 1m), kept: [pump_slot, 59])

    stopovers = rows("STOPOVERS a")
    expect stopovers.map(line => Text(field(line, "site") else "")).sorted() == ["bay", "cape"]
    expect stopovers.all(line => field(line, "ending") == "open" and field(line, "to") is none)
  })
}
