// The headings that antennas give. flights.tests has those that point at a site.
import random
import server/scenarios
import ../helpers { pulse, scattered, sending }
import ../pulses { Bearing, Pulse, Signal }
import ./station {
  add_receiver, add_tag, code_of, field, from_field, lifetime, only_stopover_at_cape, report, rows,
  send, set_up_listening, set_up_station, stays, upload, with_server,
}

with scenarios

test "a bird that fades on one antenna is reported as heading that way" {
  with_server(() => {
    set_up_station("a", 5s)
    fading = List.filled_by(12, i => pulse(5s * i, signal: Signal(-70 - 2 * i), antenna: 225))
    expect send("dune", report(0h, 30h, fading)) == "OK"
    expect send("ann", "STOPOVERS a").ends_with("ending=left heading=SW bearing=225")
  })
}

test "five pulses that fade give a heading, though one was missed and a stray came later" {
  with_server(() => {
    set_up_listening("a", 9.7s)
    heard = [(0s, -71), (9.701s, -80), (29.099s, -86), (38.8s, -91), (48.502s, -97)].map(
      ((time, signal)) => pulse(time, Signal(signal), antenna: 180)
    )
    upload("dune", 0h, 48h, heard + [pulse(5h, -99, antenna: 90)])
    expect only_stopover_at_cape().ends_with(" ending=left heading=S bearing=180")
  })
}

// ## Two receivers

// The 60 pulses up to hour 10, of which the last four have the signal `last`.
fn fade_on(antenna: Bearing, signal: Signal, last: Signal, lag: Duration = 0s) -> List<Pulse> {
  List.filled_by(60, i => {
    pulse(10h - 10s * (59 - i) + lag, if i < 56 { signal } else { last }, antenna)
  })
}

// Two receivers at the cape hear the bird, either way round. Returns its line from `ending` on.
fn ending_heard_by_two(one: [Pulse], other: [Pulse]) -> Text {
  set_up_listening("a")
  add_receiver("post", :cape)
  (first, second) = each(("post", "dune"), ("dune", "post"))
  upload(first, 0h, 400h, one)
  upload(second, 0h, 400h, other)
  from_field(only_stopover_at_cape(), "ending")
}

test "the receiver with the strongest last pulse gives the heading" {
  with_server(() => {
    weaker = fade_on(0, -85, -100, lag: each(0ms, 1ms))
    expect ending_heard_by_two(fade_on(180, -55, -80), weaker)
      == "ending=left heading=S bearing=180"
  })
}

test "there's no heading if the strongest receiver heard no fade, or ties with one that disagrees" {
  with_server(() => {
    (south, north) = each(
      (fade_on(180, -55, -55), fade_on(0, -85, -100)),
      (fade_on(180, -55, -80), fade_on(0, -55, -80)),
    )

    expect ending_heard_by_two(south, north) == "ending=left"
  })
}

// ## Scatter

test "a fade takes four times the scatter, but at least 6 dB and at most 20" {
  (before, last): (List<Signal>, Int) = each(([-70], -76), ([-70, -73], -82), ([-60, -80], -80))
  (stronger, ending) = each((0, "ending=left heading=E bearing=90"), (1, "ending=left"))
  with_server(() => {
    set_up_listening("a")
    heard = sending(0s, 560s, before) + sending(560s, 600s, [Signal(last + stronger)])
    upload("dune", 0h, 1h, heard)
    expect from_field(only_stopover_at_cape(), "ending") == ending
  })
}

// How many of 200 birds get a heading, which is east. Each is heard for two hours at `levels`, with
// a scatter of 4 dB.
fn headings_of_200(levels: [Int]) -> Int {
  set_up_listening("")
  var rng = random.new(1)
  for code in 0..200 {
    expect send("ann", "TAG t{code} SWTH {code} 10000 {lifetime}") == "OK"
    heard = List.filled_by(levels.size, i => {
      pulse(10s * i, scattered(edit rng, levels[i], deviation: 4.0), antenna: 90)
    })

    expect send("dune", report(0h, 2h, heard, code)) == "OK"
  }

  headings = stays().filter_map(line => field(line, "heading").map(point => Text(point)))
  expect headings.all(point => point == "E")
  headings.size
}

test "a signal that only scatters seldom gives a heading" {
  set_time_limit(120s)
  with_server(() => { expect headings_of_200(List.filled(721, -80)) <= 20 })
}

test "a signal that fades through its scatter gives a heading, even after a take-off" {
  set_time_limit(120s)
  levels = List.filled(691, each(-65, -90)) + List.filled_by(30, i => -66 - i)
  with_server(() => { expect headings_of_200(levels) >= 180 })
}

// ## Drawn departures

// What four receivers hear of a tag that sends each minute, and their sites. There are few choices,
// so that times and signals often tie.
fn drawn_departure(edit rng: random.Rng) -> List<(Text, List<Pulse>)> {
  minutes = [30, 30, 50 * 60][rng.below(3)]  // The longer is a still spell.
  far_start = [0h, 1m * minutes + 3h][rng.below(2)]
  sites: List<Text> = ["cape", "cape", "bay", "arch"]
  sites.map(site => {
    start = (if site == "cape" { 0h } else { far_start }) + [0ms, 0ms, 0ms, 1ms][rng.below(4)]
    (antenna, last) = (Bearing(180 * rng.below(2)), Signal([-70, -90, -100][rng.below(3)]))
    heard = List.filled_by(minutes, i => {
      pulse(start + 1m * i, if i < minutes - 4 { -70 } else { last }, antenna)
    })

    (site, heard)
  })
}

test "whatever is heard, no heading depends on the receivers' names" (seed: u64) {
  set_time_limit(120s)
  with_server(() => {
    set_up_station("")
    add_receiver("pier", :arch)
    add_receiver("post", :cape)

    var rng = random.new(seed)
    heard = drawn_departure(edit rng)
    var names: List<Text> = ["dune", "marsh", "pier", "post"], answers = List<List<Text>>()
    rng.shuffle(edit names)
    for tag in ["a", "b"] {
      add_tag(tag, 1m)
      for i, (site, pulses) in heard {
        expect send("ann", "AMEND RECEIVER {names[i]} {site}") == "OK"
        upload(names[i], 0h, 400h, pulses, code_of(tag))
      }

      answers.push(rows("STOPOVERS {tag}").map(line => from_field(line, "site")).sorted())

      // The first name and the last change places, and so do the two in between.
      order = names.sorted()
      names = names.map(name => order[3 - (order.find(name) else panic("it's there"))])
    }

    expect answers[0] == answers[1]
  })
}
