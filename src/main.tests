// These tests run the real main on a simulated network, disk and clock.
import random
import tasks
import server/scenarios { close, power_loss, start, write_bytes }
import ./coverage { Span }
import ./helpers { at, moving_bird, pulse, pump, scattered, span, still_tag, swinging, train }
import ./pulses { Bearing, Pulse, Signal }
import ./scenes/station {
  add_receiver, add_tag, code_of, field, from_field, hear, ignore, lifetime, listen, listened,
  only_stopover_at_cape, report, rows, season, send, set_up_listening, set_up_station, sign_in,
  sign_in_receiver, stay_lengths, stays, stopover_endings, time_field, unignore, upload,
  with_server,
}

with scenarios

fn visit_line(receiver: Str, first: Duration, last: Duration, pulses: Int) -> Text {
  "a receiver={receiver} first={at(first)} last={at(last)} pulses={pulses} peak=-80"
}

test "a registered tag survives a power failure" {
  with_server(() => {
    expect send("ann", "TAG thrush-1 SWTH 42 9700 {lifetime}") == "OK"
    power_loss()
    start([])
    sign_in("after")
    expect send("after", "TAGS")
      == "OK 1\nthrush-1 species=SWTH code=42 interval=9700"
        + " fitted=2020-09-01T00:00:00.000Z expires=2020-12-01T00:00:00.000Z"
  })
}

test "a registration can be repeated, but doesn't replace another" {
  with_server(() => {
    for _ in 0..2 {
      expect send("ann", "TAG thrush-1 SWTH 42 9700 {lifetime}") == "OK"
    }

    expect send("ann", "TAG thrush-1 SWTH 43 9700 {lifetime}").starts_with("ERR exists")
    expect send("ann", "TAGS").contains("code=42")
  })
}

test "only what's registered can be amended" {
  with_server(() => {
    expect send("ann", "AMEND SITE cape 38.93 -74.96").starts_with("ERR missing")
    expect send("ann", "SITE cape 38.93 74.96\nAMEND SITE cape 38.93 -74.96") == "OK\nOK"
    expect send("ann", "SITES") == "OK 1\ncape latitude=38.93 longitude=-74.96"
  })
}

test "a receiver stands at a registered site" {
  with_server(() => {
    expect send("ann", "RECEIVER dune cape").starts_with("ERR site")
    expect send("ann", "SITE cape 38.93 -74.96\nRECEIVER dune cape") == "OK\nOK"
    expect send("ann", "AMEND RECEIVER dune moon").starts_with("ERR site")
    expect send("ann", "RECEIVERS") == "OK 1\ndune site=cape retired=false"
  })
}

test "when two researchers give different tags one name at once, only one succeeds" {
  with_server(() => {
    for i in 0..2 { sign_in("client-{i}") }
    replies = simulate(only: [], () => {
      tasks.map_index(2, i => send("client-{i}", "TAG thrush-1 SWTH {i} 9700 {lifetime}"))
    })

    expect replies.sorted()
      == ["ERR exists that name is registered with other details, which AMEND can change", "OK"]
  })
}

test "without a researcher's token the connection is closed, and the lines after it aren't run" {
  with_server(() => {
    first_line = each(
      "HELLO",
      "TAGS",
      "LOGIN researcher a-token-that-nobody-has",
      "LOGIN researcher token-for-receiver-dune",
      "LOGIN receiver token-for-the-researcher",
    )
    reply = write_bytes("stranger", "{first_line}\nTAG thrush-1 SWTH 42 9700 {lifetime}\n", 1s)
    expect reply.bytes() == "ERR denied begin with LOGIN, your role and a valid token\n"
    expect reply.is_closed()
    expect send("ann", "TAGS") == "OK 0"
  })
}

test "a receiver can't use a researcher's commands" {
  with_server(() => {
    reply = write_bytes("dune", "LOGIN receiver token-for-receiver-dune\nTAGS\n", 1s)
    expect reply.bytes() == "OK\nERR unknown that isn't a command\n"
    expect reply.is_closed()
  })
}

test "a researcher can carry on after a mistake" {
  with_server(() => {
    expect send("ann", "TGAS\nTAGS") == "ERR unknown that isn't a command\nOK 0"
  })
}

test "a receiver's reports join up, and leave its outages showing" {
  with_server(() => {
    set_up_station("")
    for (from, to) in [(1h, 2h), (5h, 6h), (0h, 1h), (1h, 2h)] {
      expect send("dune", listened(from, to)) == "OK"
    }

    expect send("ann", "COVERAGE dune")
      == "OK 2\ndune from={at(0h)} to={at(2h)}\ndune from={at(5h)} to={at(6h)}"
    expect send("ann", "COVERAGE pier").starts_with("ERR missing")
  })
}

test "a receiver can't vouch for the future" {
  with_server(() => {
    set_up_station("")
    expect send("dune", "LISTENED {at(0h)} {Clock.now() + 2m}").starts_with("ERR future")
    expect send("ann", "COVERAGE dune") == "OK 0"
  })
}

test "a receiver has to be registered before it reports" {
  with_server(() => {
    sign_in_receiver("dune", "dune")
    expect send("dune", listened(0h, 1h)).starts_with("ERR missing")
  })
}

test "nothing is saved from a report with a bad line, or with a detection outside it" {
  with_server(() => {
    set_up_station("")
    (hit, refusal) =
      each(("HIT {at(1m)} 42 loud 0", "ERR signal"), ("HIT {at(2h)} 42 -80 0", "ERR outside"))
    reply = write_bytes("dune", "{hit}\n{listened(0h, 1h)}\n", 1s)
    expect reply.bytes().starts_with(refusal) and reply.is_closed()
    expect send("ann", "COVERAGE dune") == "OK 0"
  })
}

test "a chain is a visit, even across reports that come out of order before its tag does" {
  with_server(() => {
    set_up_station("")
    expect send("dune", report(1m, 2m, train(65s, 5s, 2))) == "OK"
    expect send("dune", report(0m, 1m, train(50s, 5s, 2))) == "OK"
    expect send("ann", "VISITS a").starts_with("ERR missing")
    add_tag("a", 5s)
    expect send("ann", "VISITS a") == "OK 1\n{visit_line("dune", 50s, 70s, 4)}"
  })
}

test "a lone detection isn't a visit, however many times and places it's reported" {
  with_server(() => {
    set_up_station("a", 5s)
    add_receiver("pier", :cape)
    for receiver in ["dune", "pier"] {
      echoes =
        [0, 90, 180, 270].map(bearing => pulse(5s + 1us * bearing, antenna: Bearing(bearing)))
      for _ in 0..4 { expect send(receiver, report(0m, 1m, echoes)) == "OK" }
    }

    expect send("ann", "VISITS a") == "OK 0"
  })
}

test "a tag isn't seen before it was fitted, even if that time is corrected later" {
  with_server(() => {
    set_up_station("a", 5s)
    expect send("dune", report(-1m, 1m, train(-1m, 5s, 25))) == "OK"
    expect send("ann", "VISITS a") == "OK 1\n{visit_line("dune", 0s, 60s, 13)}"
    expect send("ann", "AMEND TAG a SWTH 1 5000 {at(31s)} {at(1h)}") == "OK"
    expect send("ann", "VISITS a") == "OK 1\n{visit_line("dune", 35s, 60s, 6)}"
  })
}

test "receivers that report at once each get their own visit" {
  with_server(() => {
    set_up_station("a", 5s)
    add_receiver("pier", :cape)
    receivers = ["dune", "pier"]

    replies = simulate(only: [], () => {
      tasks.map_index(2, i => send(receivers[i], report(0m, 1m, train(5s * i, 5s, 4))))
    })

    expect replies == ["OK", "OK"]
    expect send("ann", "VISITS a")
      == "OK 2\n{visit_line("dune", 0s, 15s, 4)}\n{visit_line("pier", 5s, 20s, 4)}"
  })
}

test "whatever fails, a report is saved whole or not at all, and a confirmed one is kept" {
  with_server(() => {
    set_up_station("a", 5s)
    reply = simulate(() => send("dune", report(0m, 1m, train(0s, 5s, 5))))

    sign_in("reader")
    saved = send("reader", "COVERAGE dune") + "\n" + send("reader", "VISITS a")
    is_whole =
      saved == "OK 1\ndune from={at(0m)} to={at(1m)}\nOK 1\n{visit_line("dune", 0s, 20s, 5)}"
    expect is_whole or (saved == "OK 0\nOK 0" and reply != "OK")
  })
}

test "a bird hasn't left until the receiver's late reports show that it was listening" {
  with_server(() => {
    set_up_station("a", 5s)
    expect send("dune", report(0h, 3h, train(0h, 5s, 4) + train(2h - 15s, 5s, 4))) == "OK"
    stay = "OK 1\na site=cape first={at(0h)} last={at(2h)} hours=2.00 visits=2 offline=0.00"
    expect send("ann", "STOPOVERS a") == "{stay} ending=open"

    expect send("dune", listened(50h, 80h)) == "OK"
    expect send("ann", "STOPOVERS a") == "{stay} ending=gone by={at(50h)}"

    expect send("dune", listened(3h, 50h)) == "OK"
    expect send("ann", "STOPOVERS a") == "{stay} ending=left"
  })
}

test "a dead receiver holds up its site's departures until it's retired" {
  with_server(() => {
    set_up_station("a", 5s)
    add_receiver("pier", :cape)
    expect send("pier", listened(0h, 1h)) == "OK"
    expect send("dune", report(0h, 99h, train(9h, 5s, 4))) == "OK"
    expect send("ann", "STOPOVERS a").ends_with("ending=open")
    expect send("ann", "AMEND RECEIVER pier cape retired") == "OK"
    expect send("ann", "STOPOVERS a").ends_with("ending=left")
  })
}

test "a bird that can't be told from another hasn't left" {
  with_server(() => {
    set_up_station("a", 5s)
    expect send("ann", "TAG twin SWTH 1 5000 {at(5h)} {at(999h)}") == "OK"
    expect send("dune", report(0h, 40h, train(0h, 5s, 4) + train(20h, 5s, 9))) == "OK"
    expect send("ann", "STOPOVERS a").ends_with("visits=1 offline=0.00 ending=open")
    expect send("ann", "STOPOVERS twin") == "OK 0"
  })
}

test "a bird that fades on one antenna is reported as heading that way" {
  with_server(() => {
    set_up_station("a", 5s)
    fading = List.filled_by(12, i => pulse(5s * i, signal: Signal(-70 - 2 * i), antenna: 225))
    expect send("dune", report(0h, 30h, fading)) == "OK"
    expect send("ann", "STOPOVERS a").ends_with("ending=left heading=SW bearing=225")
  })
}

test "detections aren't saved, and nothing is vouched for, if the connection drops mid-report" {
  with_server(() => {
    set_up_station("a", 5s)
    expect send("dune", report(0m, 1m, train(0s, 5s, 5)).cut_last('\n').0) == ""
    close("dune")
    expect send("ann", "VISITS a") == "OK 0" and send("ann", "COVERAGE dune") == "OK 0"
  })
}

test "a researcher can't report detections" {
  with_server(() => {
    set_up_station("")
    expect send("ann", each("HIT {at(0s)} 42 -80 -", listened(0h, 1h))).starts_with("ERR unknown")
  })
}

test "a receiver's replies don't show whether there's a bird" {
  with_server(() => {
    set_up_station("")
    add_receiver("pier", :cape)
    heard = report(0m, 1m, train(0s, 5s, 5))
    if each(false, true) {
      add_tag("a", 5s)
      for receiver in ["dune", "pier"] { expect send(receiver, heard) == "OK" }
    }

    question = each("VISITS a", "STOPOVERS a", "TAG a SWTH 7 5000 {lifetime}")
    expect send("dune", "{heard}\n{question}") == "OK\nERR unknown that isn't a command"
  })
}

// The bird flies from the cape to the bay, and the cape's receiver then has an outage.
fn journey() -> List<(Text, Text)> {
  [
    ("dune", report(0h, 1h, train(1h - 10s, 5s, 3))),
    ("dune", report(1h, 2h, train(1h, 5s, 3))),
    ("dune", report(1h + 10s, 9h, [pulse(1h + 10s, signal: -70)])),
    ("dune", report(20h, 30h, [])),
    ("marsh", report(0h, 6h, train(5h, 5s, 4))),
    ("marsh", report(6h, 30h, [])),
  ]
}

type Part = u8 where it < 6
type Delivery = sent(Part) | power_cut
type Deliveries = List<Delivery> where it.size <= 8

fn sign_in_receivers(round: Int) {
  for name in ["dune", "marsh"] { sign_in_receiver("{name}-{round}", name) }
}

test "reports that come twice, late or across a power failure give the same answers" (
  deliveries: Deliveries,
) {
  set_time_limit(120s)
  with_server(() => {
    set_up_station("a", 5s)

    var steps: List<Delivery> = copy deliveries, round = 0
    for part in reverse 0..6 { steps.push_unique(:sent(Part(part))) }

    sign_in_receivers(round)
    for step in steps {
      match step {
        :sent(part) => {
          (receiver, lines) = journey()[part]
          expect send("{receiver}-{round}", lines) == "OK"
        }
        :power_cut => {
          power_loss()
          start([])
          round += 1
          sign_in_receivers(round)
        }
      }
    }

    sign_in("reader")
    expect send("reader", "COVERAGE dune")
      == "OK 2\ndune from={at(0h)} to={at(9h)}\ndune from={at(20h)} to={at(30h)}"
    expect send("reader", "VISITS a")
      == "OK 2\na receiver=dune first={at(1h - 10s)} last={at(1h + 10s)} pulses=5 peak=-70\n"
        + visit_line("marsh", 5h, 5h + 15s, 4)
    expect send("reader", "STOPOVERS a")
      == "OK 2\na site=cape first={at(1h - 10s)} last={at(1h + 10s)} hours=0.01 visits=1"
        + " offline=0.00 ending=left heading=S bearing=199 to=bay"
        + "\na site=bay first={at(5h)} last={at(5h + 15s)} hours=0.00 visits=1"
        + " offline=0.00 ending=left"
  })
}

// ## Long stays, at a real tag's pace

test "visits 83 days apart are two stopovers, though a dead receiver hides any departure" {
  with_server(() => {
    set_up_station("a")
    add_receiver("pier", :cape)
    listen("pier", 0h, 5h)
    upload("dune", 0h, 2_100h, moving_bird(0h, 10h) + moving_bird(2_000h, 2_005h))
    first = "cape hours=10.00 visits=1 offline=5.00 ending=open"
    expect stopover_endings() == [first, "cape hours=5.00 visits=1 offline=5.00 ending=open"]

    expect send("ann", "AMEND RECEIVER pier cape retired") == "OK"
    expect stopover_endings() == [first, "cape hours=5.00 visits=1 offline=0.00 ending=left"]
  })
}

test "an outage splits a stay only if its visits are over 168 hours apart" {
  with_server(() => {
    set_up_station("a")
    upload("dune", 0h, 10h, moving_bird(0h, 10h))
    upload("dune", 177h, 400h, moving_bird(178h, 180h))
    expect stopover_endings() == [
      "cape hours=10.00 visits=1 offline=0.00 ending=open",
      "cape hours=2.00 visits=1 offline=0.00 ending=left",
    ]

    upload("dune", 177h, 178h, moving_bird(178h - 10s, 178h))
    expect stopover_endings() == ["cape hours=180.00 visits=2 offline=167.00 ending=left"]
  })
}

// ## The season's report

fn report_autumn() {
  set_up_listening("a b c d e")
  expect send("ann", "TAG f REVI 6 10000 {lifetime}") == "OK"
  hear("a", 0h, 1h)
  hear("b", 0h, 20h)
  hear("b", 23h, 23h + 6m, "marsh")
  hear("c", 0h, 30h)
  hear("c", 60h, 70h)
  hear("d", 0h, 30m)
  hear("f", 0h, 5h)
}

const autumn_stays: List<Text> = [
  "a species=SWTH site=cape stopovers=1 first=2020-09-01T00:00:00.000Z"
    + " last=2020-09-01T01:00:00.000Z least=1.00 most=1.00",
  "b species=SWTH site=bay stopovers=1 first=2020-09-01T23:00:00.000Z"
    + " last=2020-09-01T23:06:00.000Z least=0.10 most=0.10",
  "b species=SWTH site=cape stopovers=1 first=2020-09-01T00:00:00.000Z"
    + " last=2020-09-01T20:00:00.000Z least=20.00 most=20.00 heading=S",
  "c species=SWTH site=cape stopovers=2 first=2020-09-01T00:00:00.000Z"
    + " last=2020-09-03T22:00:00.000Z least=40.00 most=40.00",
  "d species=SWTH site=cape stopovers=1 first=2020-09-01T00:00:00.000Z"
    + " last=2020-09-01T00:30:00.000Z least=0.50 most=0.50",
  "e species=SWTH stopovers=0",
  "f species=REVI site=cape stopovers=1 first=2020-09-01T00:00:00.000Z"
    + " last=2020-09-01T05:00:00.000Z least=5.00 most=5.00",
]

const autumn_season: List<Text> = [
  "REVI site=cape passed=0 stopped=1 unknown=0 median_least=5.00 median_most=5.00",
  "SWTH site=bay passed=1 stopped=0",
  "SWTH site=cape passed=1 stopped=3 unknown=0 median_least=20.00 median_most=20.00 headings=S:1",
  "SWTH unheard=1",
]

test "each bird's stay at each site is listed, and summed up by species" {
  with_server(() => {
    report_autumn()
    expect stays() == autumn_stays
    expect season() == autumn_season
  })
}

test "a corrected species counts in the season, even after a restart" {
  with_server(() => {
    report_autumn()
    expect send("ann", "AMEND TAG f SWTH 6 10000 {lifetime}") == "OK"
    power_loss()
    start([])
    sign_in("after")
    expect season(who: "after") == [
      "SWTH site=bay passed=1 stopped=0",
      "SWTH site=cape passed=1 stopped=4 unknown=0 median_least=12.50 median_most=12.50"
        + " headings=S:1",
      "SWTH unheard=1",
    ]
  })
}

test "a window has just the stopovers that begin in it" {
  with_server(() => {
    report_autumn()
    var early = copy autumn_stays
    early[3] = "c species=SWTH site=cape stopovers=1 first=2020-09-01T00:00:00.000Z"
      + " last=2020-09-02T06:00:00.000Z least=30.00 most=30.00"
    expect stays(0h, 60h) == early
    expect season(0h, 60h) == autumn_season
    expect stays(60h, 61h) == [
      "c species=SWTH site=cape stopovers=1 first=2020-09-03T12:00:00.000Z"
        + " last=2020-09-03T22:00:00.000Z least=10.00 most=10.00",
    ]
    expect stays(1h, 2h) == [] and season(1h, 2h) == []
  })
}

test "an outage widens a stay, until a late report fills it" {
  with_server(() => {
    set_up_station("a b c d")
    for (from, to) in [(0h, 25h), (40h, 400h)] { listen("dune", from, to) }
    hear("a", 0h, 20h)
    hear("b", 0h, 30m)
    hear("c", 10h, 10h + 30m)
    hear("d", 50h, 60h)
    expect stay_lengths() == [
      "least=20.00 most=40.00",
      "least=0.50 most=0.50",
      "least=0.50 most=30.00",
      "least=10.00 most=10.00",
    ]
    expect season()
      == ["SWTH site=cape passed=1 stopped=3 unknown=0 median_least=10.00 median_most=30.00"]

    listen("dune", 25h, 40h)
    expect season()
      == ["SWTH site=cape passed=2 stopped=2 unknown=0 median_least=15.00 median_most=15.00"]
    expect stay_lengths() == [
      "least=20.00 most=20.00",
      "least=0.50 most=0.50",
      "least=0.50 most=0.50",
      "least=10.00 most=10.00",
    ]
  })
}

test "nobody knows how long a bird stayed after its tag fell" {
  with_server(() => {
    set_up_station("a b")
    upload("dune", 0h, 400h, moving_bird(0h, 10h) + still_tag(10h, 100h + 10s))
    hear("b", 0h, 20h)
    expect season()
      == ["SWTH site=cape passed=0 stopped=2 unknown=1 median_least=15.00 median_most=unknown"]

    add_tag("c")
    hear("c", 0h, 30h)
    expect season()
      == ["SWTH site=cape passed=0 stopped=3 unknown=1 median_least=20.00 median_most=30.00"]
    expect stays()[0]
      .ends_with(" last=2020-09-05T04:00:00.000Z least=10.00 most=unknown why=fallen")
  })
}

test "a stopover that's gone keeps its own most, though the tag then fell nearby" {
  with_server(() => {
    set_up_station("a")
    add_receiver("post", :pond)
    for (from, to) in [(0h, 1h), (200h, 400h)] { listen("post", from, to) }
    hear("a", 0h, 30m, "post")
    upload("dune", 0h, 400h, moving_bird(1h, 10h) + still_tag(10h, 70h))
    expect stay_lengths() == ["least=9.00 most=unknown why=fallen", "least=0.50 most=200.00"]
  })
}

test "an open stay says whether an expiry, a wait or an outage keeps it open" {
  with_server(() => {
    set_up_station("a b d")
    expect send("ann", "TAG c SWTH 3 10000 {at(0h)} {at(30h)}") == "OK"
    add_receiver("post", :cape)
    listen("dune", 0h, 100h)
    listen("post", 0h, 5h)
    hear("a", 0h, 10h)
    hear("b", 80h, 90h)
    hear("c", 0h, 6h)
    hear("d", 70h, 76h)
    expect stay_lengths() == [
      "least=10.00 most=unknown why=outage receivers=post",
      "least=10.00 most=unknown why=waiting",
      "least=6.00 most=unknown why=expiry",
      "least=6.00 most=unknown why=outage receivers=post",
    ]
    expect season()
      == ["SWTH site=cape passed=0 stopped=4 unknown=4 median_least=8.00 median_most=unknown"]
  })
}

test "a stay is unknown if an earlier stopover is open, though the last one has ended" {
  with_server(() => {
    set_up_station("a")
    for (from, to) in [(0h, 12h), (199h, 400h)] { listen("dune", from, to) }
    hear("a", 0h, 10h)
    hear("a", 200h, 205h)
    expect stays()[0].contains(" stopovers=2 ")
    expect stay_lengths() == ["least=15.00 most=unknown why=outage receivers=dune"]

    add_receiver("post", :cape)
    listen("post", 0h, 5h)
    listen("post", 199h, 400h)
    expect stay_lengths() == ["least=15.00 most=unknown why=outage receivers=dune,post"]
  })
}

test "a question about a window takes two times in order, from a researcher" {
  with_server(() => {
    set_up_station("")
    question = each("STAYS", "SEASON")
    expect rows("{question} {at(0h)} {at(720h)}") == []
    for (times, refusal) in [
      ("{at(0h)}", "args"),
      ("{at(0h)} {at(1h)} {at(2h)}", "args"),
      ("yesterday {at(1h)}", "time"),
      ("{at(0h)} yesterday", "time"),
      ("{at(1h)} {at(1h)}", "order"),
      ("{at(1h)} {at(0h)}", "order"),
    ] {
      expect send("ann", "{question} {times}").starts_with("ERR {refusal} ")
    }

    expect send("dune", "{question} {at(0h)} {at(1h)}").starts_with("ERR unknown ")
  })
}

test "questions that are asked as a report comes in see all of it or none" {
  with_server(() => {
    set_up_station("a b")
    listen("dune", 0h, 2h)
    for tag in ["a", "b"] { hear(tag, 0h, 1m) }
    for i in 0..2 { sign_in("client-{i}") }

    before = [stays(), season()]
    late = [code_of("a"), code_of("b")].map(code => report(2h, 40h, train(3h, 10s, 4), code))
    (reply, answers) = simulate(
      only: [],
      () => tasks.all(
        () => send("dune", late[0].cut_last('\n').0 + "\n" + late[1]),
        () => tasks.map_index(2, i => if i == 0 {
          stays(who: "client-0")
        } else {
          season(who: "client-1")
        }),
      ),
    )

    expect reply == "OK"
    expect stay_lengths() == ["least=3.01 most=3.01", "least=3.01 most=3.01"]
    after = [stays(), season()]
    for i, answer in answers { expect answer == before[i] or answer == after[i] }
  })
}

// ## A model of the season's report, as it was once worked out by hand from STOPOVERS

data Bird { name: Text, species: Text, code: Int, interval: Duration, life: Span }

// Two share a code, and the order of their names isn't that of their codes.
fn flock() -> List<Bird> {
  [
    Bird { name: "B", species: "SWTH", code: 9, interval: 300s, life: span(0h, 999h) },
    Bird { name: "a", species: "SWTH", code: 1, interval: 300s, life: span(0h, 96h) },
    Bird { name: "a-1", species: "SWTH", code: 9, interval: 293s, life: span(24h, 999h) },
    Bird { name: "b", species: "REVI", code: 5, interval: 300s, life: span(12h, 999h) },
  ]
}

const posts: List<(Text, Text)> = [("dune", "cape"), ("marsh", "bay"), ("post", "cape")]

fn in_hours(seconds: F64) -> Text {
  if seconds == F64.infinity() { "unknown" } else { (seconds / 3_600.0).to_fixed(2) }
}

fn seconds_to(stopover: Str, end: Str) -> F64 {
  (time_field(stopover, end) - time_field(stopover, "first")).float_seconds()
}

fn model_least(stopover: Str) -> F64 {
  seconds_to(stopover, if field(stopover, "ending") == "fallen" { "since" } else { "last" })
}

// An unknown length is infinite.
fn model_most(stopover: Str) -> F64 {
  match field(stopover, "ending") {
    some("left") => model_least(stopover)
    some("gone") => seconds_to(stopover, "by")
    else => F64.infinity()
  }
}

fn listed_spans(question: Str) -> List<(Moment, Moment)> {
  rows(question).map(row => (time_field(row, "from"), time_field(row, "to")))
}

fn model_why(bird: Bird, site: Str, stopover: Str) -> Text {
  last = time_field(stopover, "last")
  if field(stopover, "ending") == "fallen" { return "fallen" }
  if bird.life.to <= last + 24h { return "expiry" }

  var has_reported = false, offline = List<Text>()
  for (receiver, place) in posts {
    spans = listed_spans("COVERAGE {receiver}")
    if place != site or spans.all(((from, _)) => from > last) { continue }
    if spans.any(((_, to)) => to >= last + 24h) { has_reported = true }
    has_listened = spans.any(((from, to)) => from <= last and last + 24h <= to)
      and not listed_spans("IGNORED {receiver}")
        .any(((from, to)) => from <= last + 24h and last < to)
    if not has_listened { offline.push(receiver) }
  }

  if not has_reported { return "waiting" }
  if offline.is_empty() { "noise" } else { "outage receivers={offline.join(",")}" }
}

data ModelLine { text: Text, least: F64 = 0.0, most: F64 = 0.0 }

fn model_stays(from: Moment, to: Moment) -> List<ModelLine> {
  var lines = List<ModelLine>()
  for bird in flock() {
    start = "{bird.name} species={bird.species}"
    found = rows("STOPOVERS {bird.name}").filter(row => from <= time_field(row, "first") < to)
    if found.is_empty() and from <= bird.life.from < to {
      lines.push(ModelLine { text: "{start} stopovers=0" })
    }

    for site in ["bay", "cape"] {
      here = found.filter(row => field(row, "site") == site)
      last = here.last() else continue
      (least, most) = (here.sum(row => model_least(row)), here.sum(row => model_most(row)))
      var text = "{start} site={site} stopovers={here.size} first={time_field(here[0], "first")}"
        + " last={time_field(last, "last")} least={in_hours(least)} most={in_hours(most)}"
      if here.last_where(row => model_most(row) == F64.infinity()) is some(unended) {
        text += " why={model_why(bird, site, unended)}"
      }

      if field(last, "heading") is some(heading) { text += " heading={heading}" }
      lines.push(ModelLine { text, least, most })
    }
  }

  lines
}

fn model_median(values: [F64]) -> Text {
  var rest = values.sorted_by(value => value)
  while rest.size > 2 { rest = rest[1..rest.size - 1] }
  in_hours(rest.sum() / F64(rest.size))
}

fn model_season(listed: [ModelLine]) -> List<Text> {
  var lines = List<Text>()
  for species in ["REVI", "SWTH"] {
    birds = listed.filter(line => field(line.text, "species") == species)
    for site in ["bay", "cape"] {
      here = birds.filter(line => field(line.text, "site") == site)
      if here.is_empty() { continue }
      stopped = here.filter(line => line.most >= 3_600.0)
      var text = "{species} site={site} passed={here.size - stopped.size} stopped={stopped.size}"
      if not stopped.is_empty() {
        text += " unknown={stopped.count(line => line.most == F64.infinity())}"
          + " median_least={model_median(stopped.map(line => line.least))}"
          + " median_most={model_median(stopped.map(line => line.most))}"
      }

      var separator = " headings="
      for point in "N NE E SE S SW W NW".words() {
        count = stopped.count(line => field(line.text, "heading") == point)
        if count == 0 { continue }
        text += "{separator}{point}:{count}"
        separator = ","
      }

      lines.push(text)
    }

    unheard = birds.count(line => field(line.text, "stopovers") == "0")
    if unheard > 0 { lines.push("{species} unheard={unheard}") }
  }

  lines
}

// A generated list is too short and too quiet to fill a season, so this draws one from a seed. Time
// goes in slots of 12 hours.
fn report_drawn_season(edit rng: random.Rng) {
  for (receiver, _) in posts {
    for slot in 0..rng.below(6) + 12 {
      if rng.below(8) > 0 { listen(receiver, 12h * slot, 12h * (slot + 1)) }
    }
  }

  for bird in flock() {
    details = "{bird.species} {bird.code} {bird.interval.ms()} {bird.life.from} {bird.life.to}"
    expect send("ann", "TAG {bird.name} {details}") == "OK"
    for _ in 0..rng.below(5) {
      (receiver, _) = posts[rng.below(3)]
      (from, length) = (12h * rng.below(12), [30m, 30m, 1h, 5h, 20h, 55h][rng.below(6)])
      heard = List.filled_by(length / bird.interval + 1, i => {
        pulse(from + bird.interval * i, if length == 55h { -80 } else { swinging(i) }, antenna: 0)
      })

      expect send(receiver, report(from, from + length, heard, bird.code)) == "OK"
    }
  }
}

test "the season's report agrees with a model, whatever was heard and missed" (seed: u64) {
  set_time_limit(120s)
  with_server(() => {
    set_up_station("")
    add_receiver("post", :cape)
    var rng = random.new(seed)
    report_drawn_season(edit rng)

    cut = 12h * (1 + rng.below(11))
    for (from, to) in [(0h, 720h), (0h, cut), (cut, 720h)] {
      expected = model_stays(at(from), at(to))
      expect stays(from, to) == expected.map(line => line.text)
      expect season(from, to) == model_season(expected)
    }
  })
}

// ## Ignoring a receiver that was fooled

fn dune_spans(spans: [(Duration, Duration)]) -> Text {
  "OK {spans.size}" + spans.map(((from, to)) => "\ndune from={at(from)} to={at(to)}").join("")
}

test "ignored spans that touch are one, and can be cut in two or taken back" {
  with_server(() => {
    set_up_station("")
    for (from, to) in [(99h, 101h), (101h, 103h), (99h, 101h)] { ignore("dune", from, to) }
    expect send("ann", "IGNORED dune")
      == "OK 1\ndune from=2020-09-05T03:00:00.000Z to=2020-09-05T07:00:00.000Z"
    expect send("ann", "IGNORED marsh") == "OK 0"

    unignore("dune", 100h, 101h)
    expect send("ann", "IGNORED dune") == dune_spans([(99h, 100h), (101h, 103h)])

    for _ in 0..2 { unignore("dune", 0h, 400h) }
    expect send("ann", "IGNORED dune") == "OK 0"
  })
}

test "only a researcher can ask to ignore, with a registered receiver and two times in order" {
  with_server(() => {
    set_up_station("")
    ignore("dune", 1h, 2h)
    (start, end) = (at(0h), at(3h))
    for change in ["IGNORE", "UNIGNORE"] {
      for (words, refusal) in [
        ("nobody {start} {end}", "missing"),
        ("du=ne {start} {end}", "name"),
        ("dune {start}", "args"),
        ("dune {start} {end} {end}", "args"),
        ("dune yesterday {end}", "time"),
        ("dune {start} yesterday", "time"),
        ("dune {start} {start}", "order"),
        ("dune {end} {start}", "order"),
      ] {
        expect send("ann", "{change} {words}").starts_with("ERR {refusal} ")
      }
    }

    for (words, refusal) in [
      ("nobody", "missing"),
      ("du=ne", "name"),
      ("", "args"),
      ("dune dune", "args"),
    ] {
      expect send("ann", "IGNORED {words}").starts_with("ERR {refusal} ")
    }

    request = each("IGNORE dune {start} {end}", "UNIGNORE dune {start} {end}", "IGNORED dune")
    expect send("dune", request).starts_with("ERR unknown ")
    expect send("ann", "IGNORED dune") == dune_spans([(1h, 2h)])
    expect send("ann", "IGNORE dune 2090-01-01T00:00:00Z 2091-01-01T00:00:00Z") == "OK"
  })
}

test "whatever fails, a change to what's ignored is whole or absent, and a confirmed one is kept" {
  with_server(() => {
    set_up_station("")
    for (from, to) in [(0h, 3h), (4h, 7h)] { ignore("dune", from, to) }
    (change, expected) = each(
      ("IGNORE dune {at(2h)} {at(5h)}", dune_spans([(0h, 7h)])),
      ("UNIGNORE dune {at(2h)} {at(5h)}", dune_spans([(0h, 2h), (5h, 7h)])),
    )
    reply = simulate(() => send("ann", change))

    sign_in("reader")
    saved = send("reader", "IGNORED dune")
    expect saved == expected or (saved == dune_spans([(0h, 3h), (4h, 7h)]) and reply != "OK")
  })
}

test "researchers who change one receiver's ignored spans at once all get their way" {
  with_server(() => {
    set_up_station("")
    ignore("dune", 2h, 8h)
    for i in 0..3 { sign_in("client-{i}") }
    _ = simulate(
      only: [],
      () => tasks.all(
        () => ignore("dune", 0h, 3h, who: "client-0"),
        () => unignore("dune", 4h, 5h, who: "client-1"),
        () => ignore("dune", 8h, 9h, who: "client-2"),
      ),
    )

    expect send("ann", "IGNORED dune") == dune_spans([(0h, 4h), (5h, 9h)])
  })
}

// A pump ticks the tag's code once a minute, the last time at `to`.
fn tick(tag: Str, from: Duration, to: Duration, receiver: Str = "dune") {
  upload(receiver, from, to + 1s, pump(from, to + 1m), code_of(tag))
}

fn report_pump() {
  upload("dune", 0h, 11h, moving_bird(0h, 10h + 10s))
  for tag in ["a", "b"] { tick(tag, 100h, 102h) }
}

const season_with_pump =
  "SWTH site=cape passed=0 stopped=2 unknown=0 median_least=7.00 median_most=7.00"

const only_stopover = "a site=cape first=2020-09-01T00:00:00.000Z last=2020-09-01T10:00:00.000Z"
  + " hours=10.00 visits=1 offline=0.00 ending=left"

fn expect_pump_is_ignored(who: Str) {
  expect send(who, "VISITS b") == "OK 0"
  expect send(who, "IGNORED dune") == dune_spans([(99h, 103h)])
  expect stays(who: who) == [
    "a species=SWTH site=cape stopovers=1 first=2020-09-01T00:00:00.000Z"
      + " last=2020-09-01T10:00:00.000Z least=10.00 most=10.00",
    "b species=SWTH stopovers=0",
  ]
  expect season(who: who) == [
    "SWTH site=cape passed=0 stopped=1 unknown=0 median_least=10.00 median_most=10.00",
    "SWTH unheard=1",
  ]
  expect send(who, "COVERAGE dune") == dune_spans([(0h, 400h)])
}

test "a pump's ticks leave the season's report once they're ignored" {
  with_server(() => {
    set_up_listening("a b")
    report_pump()
    expect season() == [season_with_pump]
    ignore("dune", 99h, 103h)
    expect_pump_is_ignored("ann")
  })
}

test "ignored ticks at a far site give no heading" {
  with_server(() => {
    set_up_listening("a")
    hear("a", 0h, 10h)
    tick("a", 13h, 14h, "marsh")
    [cape, _] = rows("STOPOVERS a") else panic("two stopovers")
    expect cape.ends_with(" heading=S bearing=199 to=bay")
    ignore("marsh", 12h, 15h)
    expect rows("STOPOVERS a") == [only_stopover]
  })
}

test "another receiver's detections still count, and so do those at the end of the span" {
  with_server(() => {
    set_up_listening("a")
    add_receiver("post", :cape)
    listen("post", 0h, 400h)
    hear("a", 0h, 10h)
    hear("a", 1h, 90m, "post")
    ignore("dune", 0h, 2h)
    expect rows("IGNORED post") == []
    expect rows("VISITS a") == [
      "a receiver=post first={at(1h)} last={at(90m)} pulses=181 peak=-65",
      "a receiver=dune first={at(2h)} last={at(10h)} pulses=2881 peak=-65",
    ]
  })
}

test "a spare tag that's ignored hasn't fallen" {
  with_server(() => {
    set_up_listening("a")
    hear("a", 0h, 10h)
    upload("dune", 100h, 400h, still_tag(100h, 200h + 10s))
    expect rows("FALLEN") == ["a site=cape receiver=dune since={at(100h)} last={at(200h)}"]
    ignore("dune", 100h, 201h)
    expect rows("FALLEN") == [] and rows("STOPOVERS a") == [only_stopover]
  })
}

test "a span is ignored in later reports too, and outlasts an amendment and a restart" {
  with_server(() => {
    set_up_station("a b")
    ignore("dune", 99h, 103h)
    for _ in 0..2 {
      for receiver in ["dune", "marsh"] { listen(receiver, 0h, 400h) }
      report_pump()
    }

    expect send("ann", "AMEND RECEIVER dune cape retired") == "OK"
    power_loss()
    start([])
    sign_in("after")
    expect_pump_is_ignored("after")
  })
}

test "detections count again when their time is no longer ignored" {
  with_server(() => {
    set_up_listening("a b")
    report_pump()
    for (from, to) in [(99h, 101h), (101h, 103h), (99h, 101h)] { ignore("dune", from, to) }
    unignore("dune", 100h, 101h)
    expect rows("VISITS b")
      == ["b receiver=dune first={at(100h)} last={at(100h + 59m)} pulses=60 peak=-90"]
    for _ in 0..2 { unignore("dune", 0h, 400h) }
    expect season() == [season_with_pump]
  })
}

test "an ignored echo doesn't stand for a pulse that counts" {
  with_server(() => {
    set_up_listening("a")
    heard = train(1h, 10s, 4) + [pulse(1h + 30s + 5ms, signal: -40)]
    expect send("dune", report(1h, 2h, heard)) == "OK"
    ignore("dune", 1h + 30s + 1ms, 2h)
    expect rows("VISITS a")
      == ["a receiver=dune first={at(1h)} last={at(1h + 30s)} pulses=4 peak=-80"]
  })
}

test "a bird that stays through an ignored day and a half hasn't left and come back" {
  with_server(() => {
    set_up_listening("a")
    hear("a", 0h, 60h)
    ignore("dune", 10h, 46h)
    expect stopover_endings() == ["cape hours=60.00 visits=2 offline=36.00 ending=left"]
  })
}

test "a bird that's last heard as its receiver is ignored went at an unknown time" {
  with_server(() => {
    set_up_listening("a")
    hear("a", 0h, 30h)
    ignore("dune", 10h, 50h)
    expect stopover_endings() == ["cape hours=10.00 visits=1 offline=0.00 ending=gone by={at(50h)}"]

    // The receiver has reported to the end of the day, so nothing is being waited for.
    ignore("dune", 50h, 999_999h)
    expect stay_lengths() == ["least=10.00 most=unknown why=outage receivers=dune"]
  })
}

test "a receiver is still waited for if all that it has reported so far is ignored" {
  with_server(() => {
    set_up_listening("a")
    add_receiver("post", :cape)
    listen("post", 0h, 400h)
    hear("a", 0h, 10h)
    hear("a", 10h, 40h, "post")
    ignore("post", 0h, 50h)
    expect stopover_endings()
      == ["cape hours=10.00 visits=1 offline=10.00 ending=gone by={at(50h)}"]

    ignore("post", 0h, 999h)
    if each(false, true) {
      expect send("ann", "AMEND RECEIVER post cape retired") == "OK"
    }

    expect stay_lengths() == ["least=10.00 most=unknown why=outage receivers=post"]
  })
}

test "a departure stands if the ignored time begins after its silent day" {
  with_server(() => {
    set_up_listening("a")
    hear("a", 0h, 10h)
    ignore("dune", 34h + 1ms, 40h)
    expect rows("STOPOVERS a") == [only_stopover]
    ignore("dune", 34h, 40h)
    expect stay_lengths() == ["least=10.00 most=40.00"]
  })
}

fn all_answers() -> List<List<Text>> {
  var answers: List<List<Text>> = [rows("FALLEN"), stays(), season()]
  for bird in flock() {
    answers.extend([rows("VISITS {bird.name}"), rows("STOPOVERS {bird.name}")])
  }

  for (receiver, _) in posts {
    answers.extend([rows("COVERAGE {receiver}"), rows("IGNORED {receiver}")])
  }

  answers
}

test "whatever is ignored, the report agrees with the model, and taking it back leaves no trace" (
  seed: u64,
) {
  set_time_limit(120s)
  with_server(() => {
    set_up_station("")
    add_receiver("post", :cape)
    var rng = random.new(seed)
    report_drawn_season(edit rng)
    before = all_answers()

    fooled = List.filled_by(1 + rng.below(6), _ => {
      from = 12h * rng.below(14) + 15m * rng.below(3)
      (posts[rng.below(3)].0, from, from + [10m, 3h, 12h, 60h][rng.below(4)])
    })

    for (receiver, from, to) in fooled { ignore(receiver, from, to) }
    expected = model_stays(at(0h), at(720h))
    expect stays() == expected.map(line => line.text)
    expect season() == model_season(expected)
    for visit in flock().flat_map(bird => rows("VISITS {bird.name}")) {
      for (receiver, from, to) in fooled {
        if field(visit, "receiver") != receiver { continue }
        expect not ["first", "last"].any(end => at(from) <= time_field(visit, end) < at(to))
      }
    }

    for (receiver, from, to) in fooled { unignore(receiver, from, to) }
    expect all_answers() == before
  })
}

test "whatever is ignored, a bird is never said to have gone while it was there" (seed: u64) {
  set_time_limit(120s)
  with_server(() => {
    set_up_listening("")
    add_receiver("post", :cape)
    listen("post", 0h, 400h)
    add_tag("a", 5m)

    // It stays for 100 hours, and in each 10 it's in range of one receiver or the other.
    var rng = random.new(seed)
    for slot in 0..10 {
      from = 10h * slot
      heard = List.filled_by(120, i => pulse(from + 5m * i, swinging(i), antenna: 0))
      expect send(["dune", "post"][rng.below(2)], report(from, from + 10h, heard)) == "OK"
    }

    for _ in 0..1 + rng.below(4) {
      from = 5h * rng.below(22)
      ignore(["dune", "post"][rng.below(2)], from, from + [5h, 30h, 60h, 999h][rng.below(4)])
    }

    for stopover in rows("STOPOVERS a") {
      expect model_most(stopover) >= (at(100h - 5m) - time_field(stopover, "first")).float_seconds()
    }
  })
}

test "a question that's asked as a span is ignored sees all of that or none" {
  with_server(() => {
    set_up_listening("a b")
    for tag in ["a", "b"] {
      for start in [0h, 30h] { hear(tag, start, start + 1m) }
    }

    for i in 0..2 { sign_in("client-{i}") }
    before = stays()
    (_, answer, _) = simulate(
      only: [],
      () => tasks.all(
        () => ignore("dune", 20h, 40h, who: "client-0"),
        () => stays(who: "client-1"),
        () => listen("dune", 400h, 401h),
      ),
    )

    expect stay_lengths() == ["least=0.02 most=40.00", "least=0.02 most=40.00"]
    expect answer == before or answer == stays()
  })
}

// ## Headings

// The 60 pulses up to hour 10, of which the last four have the signal `last`.
fn fade_on(antenna: Bearing, signal: Signal, last: Signal, lag: Duration = 0s) -> List<Pulse> {
  List.filled_by(60, i => {
    pulse(10h - 10s * (59 - i) + lag, if i < 56 { signal } else { last }, antenna)
  })
}

// Two receivers at the cape hear the bird, either way round. Returns its line from `ending` on.
fn ending_heard_by_two(one: [Pulse], other: [Pulse]) -> Text {
  set_up_listening("a")
  add_receiver("post", :cape)
  (first, second) = each(("post", "dune"), ("dune", "post"))
  upload(first, 0h, 400h, one)
  upload(second, 0h, 400h, other)
  from_field(only_stopover_at_cape(), "ending")
}

test "the receiver with the strongest last pulse gives the heading" {
  with_server(() => {
    weaker = fade_on(0, -85, -100, lag: each(0ms, 1ms))
    expect ending_heard_by_two(fade_on(180, -55, -80), weaker)
      == "ending=left heading=S bearing=180"
  })
}

test "there's no heading if the strongest receiver heard no fade, or ties with one that disagrees" {
  with_server(() => {
    (south, north) = each(
      (fade_on(180, -55, -55), fade_on(0, -85, -100)),
      (fade_on(180, -55, -80), fade_on(0, -55, -80)),
    )

    expect ending_heard_by_two(south, north) == "ending=left"
  })
}

// How many of 200 birds get a heading, which is east. Each is heard for two hours at `levels`, with
// a scatter of 4 dB.
fn headings_of_200(levels: [Int]) -> Int {
  set_up_listening("")
  var rng = random.new(1)
  for code in 0..200 {
    expect send("ann", "TAG t{code} SWTH {code} 10000 {lifetime}") == "OK"
    heard = List.filled_by(levels.size, i => {
      pulse(10s * i, scattered(edit rng, levels[i], deviation: 4.0), antenna: 90)
    })

    expect send("dune", report(0h, 2h, heard, code)) == "OK"
  }

  headings = stays().filter_map(line => field(line, "heading").map(point => Text(point)))
  expect headings.all(point => point == "E")
  headings.size
}

test "a signal that only scatters seldom gives a heading" {
  set_time_limit(120s)
  with_server(() => { expect headings_of_200(List.filled(721, -80)) <= 20 })
}

test "a signal that fades through its scatter gives a heading, even after a take-off" {
  set_time_limit(120s)
  levels = List.filled(691, each(-65, -90)) + List.filled_by(30, i => -66 - i)
  with_server(() => { expect headings_of_200(levels) >= 180 })
}

test "the README's first example gives a heading" {
  with_server(() => {
    set_up_listening("a", 9.7s)
    heard = [(0s, -71), (9.701s, -80), (29.099s, -86), (38.8s, -91), (48.502s, -97)].map(
      ((time, signal)) => pulse(time, Signal(signal), antenna: 180)
    )
    upload("dune", 0h, 48h, heard + [pulse(5h, -99, antenna: 90)])
    expect only_stopover_at_cape().ends_with(" ending=left heading=S bearing=180")
  })
}

// What four receivers hear of a tag that sends each minute, and their sites. There are few choices,
// so that times and signals often tie.
fn drawn_departure(edit rng: random.Rng) -> List<(Text, List<Pulse>)> {
  minutes = [30, 30, 50 * 60][rng.below(3)]  // The longer is a still spell.
  far_start = [0h, 1m * minutes + 3h][rng.below(2)]
  sites: List<Text> = ["cape", "cape", "bay", "arch"]
  sites.map(site => {
    start = (if site == "cape" { 0h } else { far_start }) + [0ms, 0ms, 0ms, 1ms][rng.below(4)]
    (antenna, last) = (Bearing(180 * rng.below(2)), Signal([-70, -90, -100][rng.below(3)]))
    heard = List.filled_by(minutes, i => {
      pulse(start + 1m * i, if i < minutes - 4 { -70 } else { last }, antenna)
    })

    (site, heard)
  })
}

test "whatever is heard, no heading depends on the receivers' names" (seed: u64) {
  set_time_limit(120s)
  with_server(() => {
    set_up_station("")
    add_receiver("pier", :arch)
    add_receiver("post", :cape)

    var rng = random.new(seed)
    heard = drawn_departure(edit rng)
    var names: List<Text> = ["dune", "marsh", "pier", "post"], answers = List<List<Text>>()
    rng.shuffle(edit names)
    for tag in ["a", "b"] {
      add_tag(tag, 1m)
      for i, (site, pulses) in heard {
        expect send("ann", "AMEND RECEIVER {names[i]} {site}") == "OK"
        upload(names[i], 0h, 400h, pulses, code_of(tag))
      }

      answers.push(rows("STOPOVERS {tag}").map(line => from_field(line, "site")).sorted())

      // The first name and the last change places, and so do the two in between.
      order = names.sorted()
      names = names.map(name => order[3 - (order.find(name) else panic("it's there"))])
    }

    expect answers[0] == answers[1]
  })
}
