// STAYS and SEASON. season_model.tests compares them with a model.
import tasks
import server/scenarios { power_loss, start }
import ../helpers { at, moving_bird, still_tag, train }
import ./station {
  add_receiver, add_tag, code_of, hear, lifetime, listen, report, rows, season, send,
  set_up_listening, set_up_station, sign_in, sign_in_receiver, stay_lengths, stays, upload,
  with_server,
}

with scenarios

test "the first season in README.md runs as it's shown" {
  with_server(() => {
    records = """
      SITE cape 38.93 -74.96
      RECEIVER dune cape
      TAG thrush-1 SWTH 42 9700 2026-09-01T12:00:00Z 2026-12-01T00:00:00Z
      """
    expect send("ann", records) == "OK\nOK\nOK"

    sign_in_receiver("dune", "dune")
    two_days = """
      HIT 2026-09-02T06:10:00.000Z 42 -75 90
      HIT 2026-09-02T06:10:09.700Z 42 -70 90
      HIT 2026-09-02T06:10:19.401Z 42 -78 90
      HIT 2026-09-02T06:10:29.100Z 42 -73 90
      HIT 2026-09-02T23:10:00.000Z 42 -71 180
      HIT 2026-09-02T23:10:09.701Z 42 -80 180
      HIT 2026-09-02T23:10:29.099Z 42 -86 180
      HIT 2026-09-02T23:10:38.800Z 42 -91 180
      HIT 2026-09-02T23:10:48.502Z 42 -97 180
      HIT 2026-09-03T04:00:00.000Z 42 -99 90
      LISTENED 2026-09-02T00:00:00Z 2026-09-04T00:00:00Z
      """
    expect send("dune", two_days) == "OK"

    expect rows("STOPOVERS thrush-1") == [
      "thrush-1 site=cape first=2026-09-02T06:10:00.000Z last=2026-09-02T23:10:48.502Z hours=17.01"
        + " visits=2 offline=0.00 ending=left heading=S bearing=180",
    ]
    expect rows("SEASON 2026-09-01T00:00:00Z 2026-10-01T00:00:00Z") == [
      "SWTH site=cape passed=0 stopped=1 unknown=0 median_least=17.01 median_most=17.01"
        + " headings=S:1",
    ]
  })
}

fn report_autumn() {
  set_up_listening("a b c d e")
  expect send("ann", "TAG f REVI 6 10000 {lifetime}") == "OK"
  hear("a", 0h, 1h)
  hear("b", 0h, 20h)
  hear("b", 23h, 23h + 6m, "marsh")
  hear("c", 0h, 30h)
  hear("c", 60h, 70h)
  hear("d", 0h, 30m)
  hear("f", 0h, 5h)
}

const autumn_stays: List<Text> = [
  "a species=SWTH site=cape stopovers=1 first=2020-09-01T00:00:00.000Z"
    + " last=2020-09-01T01:00:00.000Z least=1.00 most=1.00",
  "b species=SWTH site=bay stopovers=1 first=2020-09-01T23:00:00.000Z"
    + " last=2020-09-01T23:06:00.000Z least=0.10 most=0.10",
  "b species=SWTH site=cape stopovers=1 first=2020-09-01T00:00:00.000Z"
    + " last=2020-09-01T20:00:00.000Z least=20.00 most=20.00 heading=S",
  "c species=SWTH site=cape stopovers=2 first=2020-09-01T00:00:00.000Z"
    + " last=2020-09-03T22:00:00.000Z least=40.00 most=40.00",
  "d species=SWTH site=cape stopovers=1 first=2020-09-01T00:00:00.000Z"
    + " last=2020-09-01T00:30:00.000Z least=0.50 most=0.50",
  "e species=SWTH stopovers=0",
  "f species=REVI site=cape stopovers=1 first=2020-09-01T00:00:00.000Z"
    + " last=2020-09-01T05:00:00.000Z least=5.00 most=5.00",
]

const autumn_season: List<Text> = [
  "REVI site=cape passed=0 stopped=1 unknown=0 median_least=5.00 median_most=5.00",
  "SWTH site=bay passed=1 stopped=0",
  "SWTH site=cape passed=1 stopped=3 unknown=0 median_least=20.00 median_most=20.00 headings=S:1",
  "SWTH unheard=1",
]

test "each bird's stay at each site is listed, and summed up by species" {
  with_server(() => {
    report_autumn()
    expect stays() == autumn_stays
    expect season() == autumn_season
  })
}

test "a corrected species counts in the season, even after a restart" {
  with_server(() => {
    report_autumn()
    expect send("ann", "AMEND TAG f SWTH 6 10000 {lifetime}") == "OK"
    power_loss()
    start([])
    sign_in("after")
    expect season(who: "after") == [
      "SWTH site=bay passed=1 stopped=0",
      "SWTH site=cape passed=1 stopped=4 unknown=0 median_least=12.50 median_most=12.50"
        + " headings=S:1",
      "SWTH unheard=1",
    ]
  })
}

test "a window has just the stopovers that begin in it" {
  with_server(() => {
    report_autumn()
    var early = copy autumn_stays
    early[3] = "c species=SWTH site=cape stopovers=1 first=2020-09-01T00:00:00.000Z"
      + " last=2020-09-02T06:00:00.000Z least=30.00 most=30.00"
    expect stays(0h, 60h) == early
    expect season(0h, 60h) == autumn_season
    expect stays(60h, 61h) == [
      "c species=SWTH site=cape stopovers=1 first=2020-09-03T12:00:00.000Z"
        + " last=2020-09-03T22:00:00.000Z least=10.00 most=10.00",
    ]
    expect stays(1h, 2h) == [] and season(1h, 2h) == []
  })
}

test "an outage widens a stay, until a late report fills it" {
  with_server(() => {
    set_up_station("a b c d")
    for (from, to) in [(0h, 25h), (40h, 400h)] { listen("dune", from, to) }
    hear("a", 0h, 20h)
    hear("b", 0h, 30m)
    hear("c", 10h, 10h + 30m)
    hear("d", 50h, 60h)
    expect stay_lengths() == [
      "least=20.00 most=40.00",
      "least=0.50 most=0.50",
      "least=0.50 most=30.00",
      "least=10.00 most=10.00",
    ]
    expect season()
      == ["SWTH site=cape passed=1 stopped=3 unknown=0 median_least=10.00 median_most=30.00"]

    listen("dune", 25h, 40h)
    expect season()
      == ["SWTH site=cape passed=2 stopped=2 unknown=0 median_least=15.00 median_most=15.00"]
    expect stay_lengths() == [
      "least=20.00 most=20.00",
      "least=0.50 most=0.50",
      "least=0.50 most=0.50",
      "least=10.00 most=10.00",
    ]
  })
}

test "nobody knows how long a bird stayed after its tag fell" {
  with_server(() => {
    set_up_station("a b")
    upload("dune", 0h, 400h, moving_bird(0h, 10h) + still_tag(10h, 100h + 10s))
    hear("b", 0h, 20h)
    expect season()
      == ["SWTH site=cape passed=0 stopped=2 unknown=1 median_least=15.00 median_most=unknown"]

    add_tag("c")
    hear("c", 0h, 30h)
    expect season()
      == ["SWTH site=cape passed=0 stopped=3 unknown=1 median_least=20.00 median_most=30.00"]
    expect stays()[0]
      .ends_with(" last=2020-09-05T04:00:00.000Z least=10.00 most=unknown why=fallen")
  })
}

test "a stopover that's gone keeps its own most, though the tag then fell nearby" {
  with_server(() => {
    set_up_station("a")
    add_receiver("post", :pond)
    for (from, to) in [(0h, 1h), (200h, 400h)] { listen("post", from, to) }
    hear("a", 0h, 30m, "post")
    upload("dune", 0h, 400h, moving_bird(1h, 10h) + still_tag(10h, 70h))
    expect stay_lengths() == ["least=9.00 most=unknown why=fallen", "least=0.50 most=200.00"]
  })
}

test "an open stay says whether an expiry, a wait or an outage keeps it open" {
  with_server(() => {
    set_up_station("a b d")
    expect send("ann", "TAG c SWTH 3 10000 {at(0h)} {at(30h)}") == "OK"
    add_receiver("post", :cape)
    listen("dune", 0h, 100h)
    listen("post", 0h, 5h)
    hear("a", 0h, 10h)
    hear("b", 80h, 90h)
    hear("c", 0h, 6h)
    hear("d", 70h, 76h)
    expect stay_lengths() == [
      "least=10.00 most=unknown why=outage receivers=post",
      "least=10.00 most=unknown why=waiting",
      "least=6.00 most=unknown why=expiry",
      "least=6.00 most=unknown why=outage receivers=post",
    ]
    expect season()
      == ["SWTH site=cape passed=0 stopped=4 unknown=4 median_least=8.00 median_most=unknown"]
  })
}

test "a stay is unknown if an earlier stopover is open, though the last one has ended" {
  with_server(() => {
    set_up_station("a")
    for (from, to) in [(0h, 12h), (199h, 400h)] { listen("dune", from, to) }
    hear("a", 0h, 10h)
    hear("a", 200h, 205h)
    expect stays()[0].contains(" stopovers=2 ")
    expect stay_lengths() == ["least=15.00 most=unknown why=outage receivers=dune"]

    add_receiver("post", :cape)
    listen("post", 0h, 5h)
    listen("post", 199h, 400h)
    expect stay_lengths() == ["least=15.00 most=unknown why=outage receivers=dune,post"]
  })
}

test "a question about a window takes two times in order, from a researcher" {
  with_server(() => {
    set_up_station("")
    question = each("STAYS", "SEASON")
    expect rows("{question} {at(0h)} {at(720h)}") == []
    for (times, refusal) in [
      ("{at(0h)}", "args"),
      ("{at(0h)} {at(1h)} {at(2h)}", "args"),
      ("yesterday {at(1h)}", "time"),
      ("{at(0h)} yesterday", "time"),
      ("{at(1h)} {at(1h)}", "order"),
      ("{at(1h)} {at(0h)}", "order"),
    ] {
      expect send("ann", "{question} {times}").starts_with("ERR {refusal} ")
    }

    expect send("dune", "{question} {at(0h)} {at(1h)}").starts_with("ERR unknown ")
  })
}

test "questions that are asked as a report comes in see all of it or none" {
  with_server(() => {
    set_up_station("a b")
    listen("dune", 0h, 2h)
    for tag in ["a", "b"] { hear(tag, 0h, 1m) }
    for i in 0..2 { sign_in("client-{i}") }

    before = [stays(), season()]
    late = [code_of("a"), code_of("b")].map(code => report(2h, 40h, train(3h, 10s, 4), code))
    (reply, answers) = simulate(
      only: [],
      () => tasks.all(
        () => send("dune", late[0].cut_last('\n').0 + "\n" + late[1]),
        () => tasks.map_index(2, i => if i == 0 {
          stays(who: "client-0")
        } else {
          season(who: "client-1")
        }),
      ),
    )

    expect reply == "OK"
    expect stay_lengths() == ["least=3.01 most=3.01", "least=3.01 most=3.01"]
    after = [stays(), season()]
    for i, answer in answers { expect answer == before[i] or answer == after[i] }
  })
}
