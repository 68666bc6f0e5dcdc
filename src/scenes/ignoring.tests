// Ignoring a receiver that was fooled.
import random
import tasks
import server/scenarios { power_loss, start }
import ../helpers { at, moving_bird, pulse, pump, still_tag, swinging, train }
import ./season_model { flock, model_most, model_season, model_stays, posts, report_drawn_season }
import ./station {
  add_receiver, add_tag, code_of, field, hear, ignore, listen, report, rows, season, send,
  set_up_listening, set_up_station, sign_in, stay_lengths, stays, stopover_endings, time_field,
  unignore, upload, with_server,
}

with scenarios

fn dune_spans(spans: [(Duration, Duration)]) -> Text {
  "OK {spans.size}" + spans.map(((from, to)) => "\ndune from={at(from)} to={at(to)}").join("")
}

test "ignored spans that touch are one, and can be cut in two or taken back" {
  with_server(() => {
    set_up_station("")
    for (from, to) in [(99h, 101h), (101h, 103h), (99h, 101h)] { ignore("dune", from, to) }
    expect send("ann", "IGNORED dune")
      == "OK 1\ndune from=2020-09-05T03:00:00.000Z to=2020-09-05T07:00:00.000Z"
    expect send("ann", "IGNORED marsh") == "OK 0"

    unignore("dune", 100h, 101h)
    expect send("ann", "IGNORED dune") == dune_spans([(99h, 100h), (101h, 103h)])

    for _ in 0..2 { unignore("dune", 0h, 400h) }
    expect send("ann", "IGNORED dune") == "OK 0"
  })
}

test "only a researcher can ask to ignore, with a registered receiver and two times in order" {
  with_server(() => {
    set_up_station("")
    ignore("dune", 1h, 2h)
    (start, end) = (at(0h), at(3h))
    for change in ["IGNORE", "UNIGNORE"] {
      for (words, refusal) in [
        ("nobody {start} {end}", "missing"),
        ("du=ne {start} {end}", "name"),
        ("dune {start}", "args"),
        ("dune {start} {end} {end}", "args"),
        ("dune yesterday {end}", "time"),
        ("dune {start} yesterday", "time"),
        ("dune {start} {start}", "order"),
        ("dune {end} {start}", "order"),
      ] {
        expect send("ann", "{change} {words}").starts_with("ERR {refusal} ")
      }
    }

    for (words, refusal) in [
      ("nobody", "missing"),
      ("du=ne", "name"),
      ("", "args"),
      ("dune dune", "args"),
    ] {
      expect send("ann", "IGNORED {words}").starts_with("ERR {refusal} ")
    }

    request = each("IGNORE dune {start} {end}", "UNIGNORE dune {start} {end}", "IGNORED dune")
    expect send("dune", request).starts_with("ERR unknown ")
    expect send("ann", "IGNORED dune") == dune_spans([(1h, 2h)])
    expect send("ann", "IGNORE dune 2090-01-01T00:00:00Z 2091-01-01T00:00:00Z") == "OK"
  })
}

test "whatever fails, a change to what's ignored is whole or absent, and a confirmed one is kept" {
  with_server(() => {
    set_up_station("")
    for (from, to) in [(0h, 3h), (4h, 7h)] { ignore("dune", from, to) }
    (change, expected) = each(
      ("IGNORE dune {at(2h)} {at(5h)}", dune_spans([(0h, 7h)])),
      ("UNIGNORE dune {at(2h)} {at(5h)}", dune_spans([(0h, 2h), (5h, 7h)])),
    )
    reply = simulate(() => send("ann", change))

    sign_in("reader")
    saved = send("reader", "IGNORED dune")
    expect saved == expected or (saved == dune_spans([(0h, 3h), (4h, 7h)]) and reply != "OK")
  })
}

test "researchers who change one receiver's ignored spans at once all get their way" {
  with_server(() => {
    set_up_station("")
    ignore("dune", 2h, 8h)
    for i in 0..3 { sign_in("client-{i}") }
    _ = simulate(
      only: [],
      () => tasks.all(
        () => ignore("dune", 0h, 3h, who: "client-0"),
        () => unignore("dune", 4h, 5h, who: "client-1"),
        () => ignore("dune", 8h, 9h, who: "client-2"),
      ),
    )

    expect send("ann", "IGNORED dune") == dune_spans([(0h, 4h), (5h, 9h)])
  })
}

// ## Ignored detections

// A pump ticks the tag's code once a minute, the last time at `to`.
fn tick(tag: Str, from: Duration, to: Duration, receiver: Str = "dune") {
  upload(receiver, from, to + 1s, pump(from, to + 1m), code_of(tag))
}

fn report_pump() {
  upload("dune", 0h, 11h, moving_bird(0h, 10h + 10s))
  for tag in ["a", "b"] { tick(tag, 100h, 102h) }
}

const season_with_pump =
  "SWTH site=cape passed=0 stopped=2 unknown=0 median_least=7.00 median_most=7.00"

const only_stopover = "a site=cape first=2020-09-01T00:00:00.000Z last=2020-09-01T10:00:00.000Z"
  + " hours=10.00 visits=1 offline=0.00 ending=left"

fn expect_pump_is_ignored(who: Str) {
  expect send(who, "VISITS b") == "OK 0"
  expect send(who, "IGNORED dune") == dune_spans([(99h, 103h)])
  expect stays(who: who) == [
    "a species=SWTH site=cape stopovers=1 first=2020-09-01T00:00:00.000Z"
      + " last=2020-09-01T10:00:00.000Z least=10.00 most=10.00",
    "b species=SWTH stopovers=0",
  ]
  expect season(who: who) == [
    "SWTH site=cape passed=0 stopped=1 unknown=0 median_least=10.00 median_most=10.00",
    "SWTH unheard=1",
  ]
  expect send(who, "COVERAGE dune") == dune_spans([(0h, 400h)])
}

test "a pump's ticks leave the season's report once they're ignored" {
  with_server(() => {
    set_up_listening("a b")
    report_pump()
    expect season() == [season_with_pump]
    ignore("dune", 99h, 103h)
    expect_pump_is_ignored("ann")
  })
}

test "ignored ticks at a far site give no heading" {
  with_server(() => {
    set_up_listening("a")
    hear("a", 0h, 10h)
    tick("a", 13h, 14h, "marsh")
    [cape, _] = rows("STOPOVERS a") else panic("two stopovers")
    expect cape.ends_with(" heading=S bearing=199 to=bay")
    ignore("marsh", 12h, 15h)
    expect rows("STOPOVERS a") == [only_stopover]
  })
}

test "another receiver's detections still count, and so do those at the end of the span" {
  with_server(() => {
    set_up_listening("a")
    add_receiver("post", :cape)
    listen("post", 0h, 400h)
    hear("a", 0h, 10h)
    hear("a", 1h, 90m, "post")
    ignore("dune", 0h, 2h)
    expect rows("IGNORED post") == []
    expect rows("VISITS a") == [
      "a receiver=post first={at(1h)} last={at(90m)} pulses=181 peak=-65",
      "a receiver=dune first={at(2h)} last={at(10h)} pulses=2881 peak=-65",
    ]
  })
}

test "a spare tag that's ignored hasn't fallen" {
  with_server(() => {
    set_up_listening("a")
    hear("a", 0h, 10h)
    upload("dune", 100h, 400h, still_tag(100h, 200h + 10s))
    expect rows("FALLEN") == ["a site=cape receiver=dune since={at(100h)} last={at(200h)}"]
    ignore("dune", 100h, 201h)
    expect rows("FALLEN") == [] and rows("STOPOVERS a") == [only_stopover]
  })
}

test "a span is ignored in later reports too, and outlasts an amendment and a restart" {
  with_server(() => {
    set_up_station("a b")
    ignore("dune", 99h, 103h)
    for _ in 0..2 {
      for receiver in ["dune", "marsh"] { listen(receiver, 0h, 400h) }
      report_pump()
    }

    expect send("ann", "AMEND RECEIVER dune cape retired") == "OK"
    power_loss()
    start([])
    sign_in("after")
    expect_pump_is_ignored("after")
  })
}

test "detections count again when their time is no longer ignored" {
  with_server(() => {
    set_up_listening("a b")
    report_pump()
    for (from, to) in [(99h, 101h), (101h, 103h), (99h, 101h)] { ignore("dune", from, to) }
    unignore("dune", 100h, 101h)
    expect rows("VISITS b")
      == ["b receiver=dune first={at(100h)} last={at(100h + 59m)} pulses=60 peak=-90"]
    for _ in 0..2 { unignore("dune", 0h, 400h) }
    expect season() == [season_with_pump]
  })
}

test "an ignored echo doesn't stand for a pulse that counts" {
  with_server(() => {
    set_up_listening("a")
    heard = train(1h, 10s, 4) + [pulse(1h + 30s + 5ms, signal: -40)]
    expect send("dune", report(1h, 2h, heard)) == "OK"
    ignore("dune", 1h + 30s + 1ms, 2h)
    expect rows("VISITS a")
      == ["a receiver=dune first={at(1h)} last={at(1h + 30s)} pulses=4 peak=-80"]
  })
}

// ## Ignored time is an outage

test "a bird that stays through an ignored day and a half hasn't left and come back" {
  with_server(() => {
    set_up_listening("a")
    hear("a", 0h, 60h)
    ignore("dune", 10h, 46h)
    expect stopover_endings() == ["cape hours=60.00 visits=2 offline=36.00 ending=left"]
  })
}

test "a bird that's last heard as its receiver is ignored went at an unknown time" {
  with_server(() => {
    set_up_listening("a")
    hear("a", 0h, 30h)
    ignore("dune", 10h, 50h)
    expect stopover_endings() == ["cape hours=10.00 visits=1 offline=0.00 ending=gone by={at(50h)}"]

    // The receiver has reported to the end of the day, so nothing is being waited for.
    ignore("dune", 50h, 999_999h)
    expect stay_lengths() == ["least=10.00 most=unknown why=outage receivers=dune"]
  })
}

test "a receiver is still waited for if all that it has reported so far is ignored" {
  with_server(() => {
    set_up_listening("a")
    add_receiver("post", :cape)
    listen("post", 0h, 400h)
    hear("a", 0h, 10h)
    hear("a", 10h, 40h, "post")
    ignore("post", 0h, 50h)
    expect stopover_endings()
      == ["cape hours=10.00 visits=1 offline=10.00 ending=gone by={at(50h)}"]

    ignore("post", 0h, 999h)
    if each(false, true) {
      expect send("ann", "AMEND RECEIVER post cape retired") == "OK"
    }

    expect stay_lengths() == ["least=10.00 most=unknown why=outage receivers=post"]
  })
}

test "a departure stands if the ignored time begins after its silent day" {
  with_server(() => {
    set_up_listening("a")
    hear("a", 0h, 10h)
    ignore("dune", 34h + 1ms, 40h)
    expect rows("STOPOVERS a") == [only_stopover]
    ignore("dune", 34h, 40h)
    expect stay_lengths() == ["least=10.00 most=40.00"]
  })
}

// ## Drawn spans, and races

fn all_answers() -> List<List<Text>> {
  var answers: List<List<Text>> = [rows("FALLEN"), stays(), season()]
  for bird in flock() {
    answers.extend([rows("VISITS {bird.name}"), rows("STOPOVERS {bird.name}")])
  }

  for (receiver, _) in posts {
    answers.extend([rows("COVERAGE {receiver}"), rows("IGNORED {receiver}")])
  }

  answers
}

test "whatever is ignored, the report agrees with the model, and taking it back leaves no trace" (
  seed: u64,
) {
  set_time_limit(120s)
  with_server(() => {
    set_up_station("")
    add_receiver("post", :cape)
    var rng = random.new(seed)
    report_drawn_season(edit rng)
    before = all_answers()

    fooled = List.filled_by(1 + rng.below(6), _ => {
      from = 12h * rng.below(14) + 15m * rng.below(3)
      (posts[rng.below(3)].0, from, from + [10m, 3h, 12h, 60h][rng.below(4)])
    })

    for (receiver, from, to) in fooled { ignore(receiver, from, to) }
    expected = model_stays(at(0h), at(720h))
    expect stays() == expected.map(line => line.text)
    expect season() == model_season(expected)
    for visit in flock().flat_map(bird => rows("VISITS {bird.name}")) {
      for (receiver, from, to) in fooled {
        if field(visit, "receiver") != receiver { continue }
        expect not ["first", "last"].any(end => at(from) <= time_field(visit, end) < at(to))
      }
    }

    for (receiver, from, to) in fooled { unignore(receiver, from, to) }
    expect all_answers() == before
  })
}

test "whatever is ignored, a bird is never said to have gone while it was there" (seed: u64) {
  set_time_limit(120s)
  with_server(() => {
    set_up_listening("")
    add_receiver("post", :cape)
    listen("post", 0h, 400h)
    add_tag("a", 5m)

    // It stays for 100 hours, and in each 10 it's in range of one receiver or the other.
    var rng = random.new(seed)
    for slot in 0..10 {
      from = 10h * slot
      heard = List.filled_by(120, i => pulse(from + 5m * i, swinging(i), antenna: 0))
      expect send(["dune", "post"][rng.below(2)], report(from, from + 10h, heard)) == "OK"
    }

    for _ in 0..1 + rng.below(4) {
      from = 5h * rng.below(22)
      ignore(["dune", "post"][rng.below(2)], from, from + [5h, 30h, 60h, 999h][rng.below(4)])
    }

    for stopover in rows("STOPOVERS a") {
      expect model_most(stopover) >= (at(100h - 5m) - time_field(stopover, "first")).float_seconds()
    }
  })
}

test "a question that's asked as a span is ignored sees all of that or none" {
  with_server(() => {
    set_up_listening("a b")
    for tag in ["a", "b"] {
      for start in [0h, 30h] { hear(tag, start, start + 1m) }
    }

    for i in 0..2 { sign_in("client-{i}") }
    before = stays()
    (_, answer, _) = simulate(
      only: [],
      () => tasks.all(
        () => ignore("dune", 20h, 40h, who: "client-0"),
        () => stays(who: "client-1"),
        () => listen("dune", 400h, 401h),
      ),
    )

    expect stay_lengths() == ["least=0.02 most=40.00", "least=0.02 most=40.00"]
    expect answer == before or answer == stays()
  })
}
