// These tests run the real main on a simulated network, disk and clock.
import random
import tasks
import server/scenarios { close, power_loss, start, write_bytes }
import ./helpers { at, moving_bird, pulse, scattered, train }
import ./pulses { Bearing, Pulse, Signal }
import ./scenes/station {
  add_receiver, add_tag, code_of, field, from_field, lifetime, listen, listened,
  only_stopover_at_cape, report, rows, send, set_up_listening, set_up_station, sign_in,
  sign_in_receiver, stays, stopover_endings, upload, with_server,
}

with scenarios

fn visit_line(receiver: Str, first: Duration, last: Duration, pulses: Int) -> Text {
  "a receiver={receiver} first={at(first)} last={at(last)} pulses={pulses} peak=-80"
}

test "a registered tag survives a power failure" {
  with_server(() => {
    expect send("ann", "TAG thrush-1 SWTH 42 9700 {lifetime}") == "OK"
    power_loss()
    start([])
    sign_in("after")
    expect send("after", "TAGS")
      == "OK 1\nthrush-1 species=SWTH code=42 interval=9700"
        + " fitted=2020-09-01T00:00:00.000Z expires=2020-12-01T00:00:00.000Z"
  })
}

test "a registration can be repeated, but doesn't replace another" {
  with_server(() => {
    for _ in 0..2 {
      expect send("ann", "TAG thrush-1 SWTH 42 9700 {lifetime}") == "OK"
    }

    expect send("ann", "TAG thrush-1 SWTH 43 9700 {lifetime}").starts_with("ERR exists")
    expect send("ann", "TAGS").contains("code=42")
  })
}

test "only what's registered can be amended" {
  with_server(() => {
    expect send("ann", "AMEND SITE cape 38.93 -74.96").starts_with("ERR missing")
    expect send("ann", "SITE cape 38.93 74.96\nAMEND SITE cape 38.93 -74.96") == "OK\nOK"
    expect send("ann", "SITES") == "OK 1\ncape latitude=38.93 longitude=-74.96"
  })
}

test "a receiver stands at a registered site" {
  with_server(() => {
    expect send("ann", "RECEIVER dune cape").starts_with("ERR site")
    expect send("ann", "SITE cape 38.93 -74.96\nRECEIVER dune cape") == "OK\nOK"
    expect send("ann", "AMEND RECEIVER dune moon").starts_with("ERR site")
    expect send("ann", "RECEIVERS") == "OK 1\ndune site=cape retired=false"
  })
}

test "when two researchers give different tags one name at once, only one succeeds" {
  with_server(() => {
    for i in 0..2 { sign_in("client-{i}") }
    replies = simulate(only: [], () => {
      tasks.map_index(2, i => send("client-{i}", "TAG thrush-1 SWTH {i} 9700 {lifetime}"))
    })

    expect replies.sorted()
      == ["ERR exists that name is registered with other details, which AMEND can change", "OK"]
  })
}

test "without a researcher's token the connection is closed, and the lines after it aren't run" {
  with_server(() => {
    first_line = each(
      "HELLO",
      "TAGS",
      "LOGIN researcher a-token-that-nobody-has",
      "LOGIN researcher token-for-receiver-dune",
      "LOGIN receiver token-for-the-researcher",
    )
    reply = write_bytes("stranger", "{first_line}\nTAG thrush-1 SWTH 42 9700 {lifetime}\n", 1s)
    expect reply.bytes() == "ERR denied begin with LOGIN, your role and a valid token\n"
    expect reply.is_closed()
    expect send("ann", "TAGS") == "OK 0"
  })
}

test "a receiver can't use a researcher's commands" {
  with_server(() => {
    reply = write_bytes("dune", "LOGIN receiver token-for-receiver-dune\nTAGS\n", 1s)
    expect reply.bytes() == "OK\nERR unknown that isn't a command\n"
    expect reply.is_closed()
  })
}

test "a researcher can carry on after a mistake" {
  with_server(() => {
    expect send("ann", "TGAS\nTAGS") == "ERR unknown that isn't a command\nOK 0"
  })
}

test "a receiver's reports join up, and leave its outages showing" {
  with_server(() => {
    set_up_station("")
    for (from, to) in [(1h, 2h), (5h, 6h), (0h, 1h), (1h, 2h)] {
      expect send("dune", listened(from, to)) == "OK"
    }

    expect send("ann", "COVERAGE dune")
      == "OK 2\ndune from={at(0h)} to={at(2h)}\ndune from={at(5h)} to={at(6h)}"
    expect send("ann", "COVERAGE pier").starts_with("ERR missing")
  })
}

test "a receiver can't vouch for the future" {
  with_server(() => {
    set_up_station("")
    expect send("dune", "LISTENED {at(0h)} {Clock.now() + 2m}").starts_with("ERR future")
    expect send("ann", "COVERAGE dune") == "OK 0"
  })
}

test "a receiver has to be registered before it reports" {
  with_server(() => {
    sign_in_receiver("dune", "dune")
    expect send("dune", listened(0h, 1h)).starts_with("ERR missing")
  })
}

test "nothing is saved from a report with a bad line, or with a detection outside it" {
  with_server(() => {
    set_up_station("")
    (hit, refusal) =
      each(("HIT {at(1m)} 42 loud 0", "ERR signal"), ("HIT {at(2h)} 42 -80 0", "ERR outside"))
    reply = write_bytes("dune", "{hit}\n{listened(0h, 1h)}\n", 1s)
    expect reply.bytes().starts_with(refusal) and reply.is_closed()
    expect send("ann", "COVERAGE dune") == "OK 0"
  })
}

test "a chain is a visit, even across reports that come out of order before its tag does" {
  with_server(() => {
    set_up_station("")
    expect send("dune", report(1m, 2m, train(65s, 5s, 2))) == "OK"
    expect send("dune", report(0m, 1m, train(50s, 5s, 2))) == "OK"
    expect send("ann", "VISITS a").starts_with("ERR missing")
    add_tag("a", 5s)
    expect send("ann", "VISITS a") == "OK 1\n{visit_line("dune", 50s, 70s, 4)}"
  })
}

test "a lone detection isn't a visit, however many times and places it's reported" {
  with_server(() => {
    set_up_station("a", 5s)
    add_receiver("pier", :cape)
    for receiver in ["dune", "pier"] {
      echoes =
        [0, 90, 180, 270].map(bearing => pulse(5s + 1us * bearing, antenna: Bearing(bearing)))
      for _ in 0..4 { expect send(receiver, report(0m, 1m, echoes)) == "OK" }
    }

    expect send("ann", "VISITS a") == "OK 0"
  })
}

test "a tag isn't seen before it was fitted, even if that time is corrected later" {
  with_server(() => {
    set_up_station("a", 5s)
    expect send("dune", report(-1m, 1m, train(-1m, 5s, 25))) == "OK"
    expect send("ann", "VISITS a") == "OK 1\n{visit_line("dune", 0s, 60s, 13)}"
    expect send("ann", "AMEND TAG a SWTH 1 5000 {at(31s)} {at(1h)}") == "OK"
    expect send("ann", "VISITS a") == "OK 1\n{visit_line("dune", 35s, 60s, 6)}"
  })
}

test "receivers that report at once each get their own visit" {
  with_server(() => {
    set_up_station("a", 5s)
    add_receiver("pier", :cape)
    receivers = ["dune", "pier"]

    replies = simulate(only: [], () => {
      tasks.map_index(2, i => send(receivers[i], report(0m, 1m, train(5s * i, 5s, 4))))
    })

    expect replies == ["OK", "OK"]
    expect send("ann", "VISITS a")
      == "OK 2\n{visit_line("dune", 0s, 15s, 4)}\n{visit_line("pier", 5s, 20s, 4)}"
  })
}

test "whatever fails, a report is saved whole or not at all, and a confirmed one is kept" {
  with_server(() => {
    set_up_station("a", 5s)
    reply = simulate(() => send("dune", report(0m, 1m, train(0s, 5s, 5))))

    sign_in("reader")
    saved = send("reader", "COVERAGE dune") + "\n" + send("reader", "VISITS a")
    is_whole =
      saved == "OK 1\ndune from={at(0m)} to={at(1m)}\nOK 1\n{visit_line("dune", 0s, 20s, 5)}"
    expect is_whole or (saved == "OK 0\nOK 0" and reply != "OK")
  })
}

test "a bird hasn't left until the receiver's late reports show that it was listening" {
  with_server(() => {
    set_up_station("a", 5s)
    expect send("dune", report(0h, 3h, train(0h, 5s, 4) + train(2h - 15s, 5s, 4))) == "OK"
    stay = "OK 1\na site=cape first={at(0h)} last={at(2h)} hours=2.00 visits=2 offline=0.00"
    expect send("ann", "STOPOVERS a") == "{stay} ending=open"

    expect send("dune", listened(50h, 80h)) == "OK"
    expect send("ann", "STOPOVERS a") == "{stay} ending=gone by={at(50h)}"

    expect send("dune", listened(3h, 50h)) == "OK"
    expect send("ann", "STOPOVERS a") == "{stay} ending=left"
  })
}

test "a dead receiver holds up its site's departures until it's retired" {
  with_server(() => {
    set_up_station("a", 5s)
    add_receiver("pier", :cape)
    expect send("pier", listened(0h, 1h)) == "OK"
    expect send("dune", report(0h, 99h, train(9h, 5s, 4))) == "OK"
    expect send("ann", "STOPOVERS a").ends_with("ending=open")
    expect send("ann", "AMEND RECEIVER pier cape retired") == "OK"
    expect send("ann", "STOPOVERS a").ends_with("ending=left")
  })
}

test "a bird that can't be told from another hasn't left" {
  with_server(() => {
    set_up_station("a", 5s)
    expect send("ann", "TAG twin SWTH 1 5000 {at(5h)} {at(999h)}") == "OK"
    expect send("dune", report(0h, 40h, train(0h, 5s, 4) + train(20h, 5s, 9))) == "OK"
    expect send("ann", "STOPOVERS a").ends_with("visits=1 offline=0.00 ending=open")
    expect send("ann", "STOPOVERS twin") == "OK 0"
  })
}

test "a bird that fades on one antenna is reported as heading that way" {
  with_server(() => {
    set_up_station("a", 5s)
    fading = List.filled_by(12, i => pulse(5s * i, signal: Signal(-70 - 2 * i), antenna: 225))
    expect send("dune", report(0h, 30h, fading)) == "OK"
    expect send("ann", "STOPOVERS a").ends_with("ending=left heading=SW bearing=225")
  })
}

test "detections aren't saved, and nothing is vouched for, if the connection drops mid-report" {
  with_server(() => {
    set_up_station("a", 5s)
    expect send("dune", report(0m, 1m, train(0s, 5s, 5)).cut_last('\n').0) == ""
    close("dune")
    expect send("ann", "VISITS a") == "OK 0" and send("ann", "COVERAGE dune") == "OK 0"
  })
}

test "a researcher can't report detections" {
  with_server(() => {
    set_up_station("")
    expect send("ann", each("HIT {at(0s)} 42 -80 -", listened(0h, 1h))).starts_with("ERR unknown")
  })
}

test "a receiver's replies don't show whether there's a bird" {
  with_server(() => {
    set_up_station("")
    add_receiver("pier", :cape)
    heard = report(0m, 1m, train(0s, 5s, 5))
    if each(false, true) {
      add_tag("a", 5s)
      for receiver in ["dune", "pier"] { expect send(receiver, heard) == "OK" }
    }

    question = each("VISITS a", "STOPOVERS a", "TAG a SWTH 7 5000 {lifetime}")
    expect send("dune", "{heard}\n{question}") == "OK\nERR unknown that isn't a command"
  })
}

// The bird flies from the cape to the bay, and the cape's receiver then has an outage.
fn journey() -> List<(Text, Text)> {
  [
    ("dune", report(0h, 1h, train(1h - 10s, 5s, 3))),
    ("dune", report(1h, 2h, train(1h, 5s, 3))),
    ("dune", report(1h + 10s, 9h, [pulse(1h + 10s, signal: -70)])),
    ("dune", report(20h, 30h, [])),
    ("marsh", report(0h, 6h, train(5h, 5s, 4))),
    ("marsh", report(6h, 30h, [])),
  ]
}

type Part = u8 where it < 6
type Delivery = sent(Part) | power_cut
type Deliveries = List<Delivery> where it.size <= 8

fn sign_in_receivers(round: Int) {
  for name in ["dune", "marsh"] { sign_in_receiver("{name}-{round}", name) }
}

test "reports that come twice, late or across a power failure give the same answers" (
  deliveries: Deliveries,
) {
  set_time_limit(120s)
  with_server(() => {
    set_up_station("a", 5s)

    var steps: List<Delivery> = copy deliveries, round = 0
    for part in reverse 0..6 { steps.push_unique(:sent(Part(part))) }

    sign_in_receivers(round)
    for step in steps {
      match step {
        :sent(part) => {
          (receiver, lines) = journey()[part]
          expect send("{receiver}-{round}", lines) == "OK"
        }
        :power_cut => {
          power_loss()
          start([])
          round += 1
          sign_in_receivers(round)
        }
      }
    }

    sign_in("reader")
    expect send("reader", "COVERAGE dune")
      == "OK 2\ndune from={at(0h)} to={at(9h)}\ndune from={at(20h)} to={at(30h)}"
    expect send("reader", "VISITS a")
      == "OK 2\na receiver=dune first={at(1h - 10s)} last={at(1h + 10s)} pulses=5 peak=-70\n"
        + visit_line("marsh", 5h, 5h + 15s, 4)
    expect send("reader", "STOPOVERS a")
      == "OK 2\na site=cape first={at(1h - 10s)} last={at(1h + 10s)} hours=0.01 visits=1"
        + " offline=0.00 ending=left heading=S bearing=199 to=bay"
        + "\na site=bay first={at(5h)} last={at(5h + 15s)} hours=0.00 visits=1"
        + " offline=0.00 ending=left"
  })
}

// ## Long stays, at a real tag's pace

test "visits 83 days apart are two stopovers, though a dead receiver hides any departure" {
  with_server(() => {
    set_up_station("a")
    add_receiver("pier", :cape)
    listen("pier", 0h, 5h)
    upload("dune", 0h, 2_100h, moving_bird(0h, 10h) + moving_bird(2_000h, 2_005h))
    first = "cape hours=10.00 visits=1 offline=5.00 ending=open"
    expect stopover_endings() == [first, "cape hours=5.00 visits=1 offline=5.00 ending=open"]

    expect send("ann", "AMEND RECEIVER pier cape retired") == "OK"
    expect stopover_endings() == [first, "cape hours=5.00 visits=1 offline=0.00 ending=left"]
  })
}

test "an outage splits a stay only if its visits are over 168 hours apart" {
  with_server(() => {
    set_up_station("a")
    upload("dune", 0h, 10h, moving_bird(0h, 10h))
    upload("dune", 177h, 400h, moving_bird(178h, 180h))
    expect stopover_endings() == [
      "cape hours=10.00 visits=1 offline=0.00 ending=open",
      "cape hours=2.00 visits=1 offline=0.00 ending=left",
    ]

    upload("dune", 177h, 178h, moving_bird(178h - 10s, 178h))
    expect stopover_endings() == ["cape hours=180.00 visits=2 offline=167.00 ending=left"]
  })
}

// ## Headings

// The 60 pulses up to hour 10, of which the last four have the signal `last`.
fn fade_on(antenna: Bearing, signal: Signal, last: Signal, lag: Duration = 0s) -> List<Pulse> {
  List.filled_by(60, i => {
    pulse(10h - 10s * (59 - i) + lag, if i < 56 { signal } else { last }, antenna)
  })
}

// Two receivers at the cape hear the bird, either way round. Returns its line from `ending` on.
fn ending_heard_by_two(one: [Pulse], other: [Pulse]) -> Text {
  set_up_listening("a")
  add_receiver("post", :cape)
  (first, second) = each(("post", "dune"), ("dune", "post"))
  upload(first, 0h, 400h, one)
  upload(second, 0h, 400h, other)
  from_field(only_stopover_at_cape(), "ending")
}

test "the receiver with the strongest last pulse gives the heading" {
  with_server(() => {
    weaker = fade_on(0, -85, -100, lag: each(0ms, 1ms))
    expect ending_heard_by_two(fade_on(180, -55, -80), weaker)
      == "ending=left heading=S bearing=180"
  })
}

test "there's no heading if the strongest receiver heard no fade, or ties with one that disagrees" {
  with_server(() => {
    (south, north) = each(
      (fade_on(180, -55, -55), fade_on(0, -85, -100)),
      (fade_on(180, -55, -80), fade_on(0, -55, -80)),
    )

    expect ending_heard_by_two(south, north) == "ending=left"
  })
}

// How many of 200 birds get a heading, which is east. Each is heard for two hours at `levels`, with
// a scatter of 4 dB.
fn headings_of_200(levels: [Int]) -> Int {
  set_up_listening("")
  var rng = random.new(1)
  for code in 0..200 {
    expect send("ann", "TAG t{code} SWTH {code} 10000 {lifetime}") == "OK"
    heard = List.filled_by(levels.size, i => {
      pulse(10s * i, scattered(edit rng, levels[i], deviation: 4.0), antenna: 90)
    })

    expect send("dune", report(0h, 2h, heard, code)) == "OK"
  }

  headings = stays().filter_map(line => field(line, "heading").map(point => Text(point)))
  expect headings.all(point => point == "E")
  headings.size
}

test "a signal that only scatters seldom gives a heading" {
  set_time_limit(120s)
  with_server(() => { expect headings_of_200(List.filled(721, -80)) <= 20 })
}

test "a signal that fades through its scatter gives a heading, even after a take-off" {
  set_time_limit(120s)
  levels = List.filled(691, each(-65, -90)) + List.filled_by(30, i => -66 - i)
  with_server(() => { expect headings_of_200(levels) >= 180 })
}

test "the README's first example gives a heading" {
  with_server(() => {
    set_up_listening("a", 9.7s)
    heard = [(0s, -71), (9.701s, -80), (29.099s, -86), (38.8s, -91), (48.502s, -97)].map(
      ((time, signal)) => pulse(time, Signal(signal), antenna: 180)
    )
    upload("dune", 0h, 48h, heard + [pulse(5h, -99, antenna: 90)])
    expect only_stopover_at_cape().ends_with(" ending=left heading=S bearing=180")
  })
}

// What four receivers hear of a tag that sends each minute, and their sites. There are few choices,
// so that times and signals often tie.
fn drawn_departure(edit rng: random.Rng) -> List<(Text, List<Pulse>)> {
  minutes = [30, 30, 50 * 60][rng.below(3)]  // The longer is a still spell.
  far_start = [0h, 1m * minutes + 3h][rng.below(2)]
  sites: List<Text> = ["cape", "cape", "bay", "arch"]
  sites.map(site => {
    start = (if site == "cape" { 0h } else { far_start }) + [0ms, 0ms, 0ms, 1ms][rng.below(4)]
    (antenna, last) = (Bearing(180 * rng.below(2)), Signal([-70, -90, -100][rng.below(3)]))
    heard = List.filled_by(minutes, i => {
      pulse(start + 1m * i, if i < minutes - 4 { -70 } else { last }, antenna)
    })

    (site, heard)
  })
}

test "whatever is heard, no heading depends on the receivers' names" (seed: u64) {
  set_time_limit(120s)
  with_server(() => {
    set_up_station("")
    add_receiver("pier", :arch)
    add_receiver("post", :cape)

    var rng = random.new(seed)
    heard = drawn_departure(edit rng)
    var names: List<Text> = ["dune", "marsh", "pier", "post"], answers = List<List<Text>>()
    rng.shuffle(edit names)
    for tag in ["a", "b"] {
      add_tag(tag, 1m)
      for i, (site, pulses) in heard {
        expect send("ann", "AMEND RECEIVER {names[i]} {site}") == "OK"
        upload(names[i], 0h, 400h, pulses, code_of(tag))
      }

      answers.push(rows("STOPOVERS {tag}").map(line => from_field(line, "site")).sorted())

      // The first name and the last change places, and so do the two in between.
      order = names.sorted()
      names = names.map(name => order[3 - (order.find(name) else panic("it's there"))])
    }

    expect answers[0] == answers[1]
  })
}
