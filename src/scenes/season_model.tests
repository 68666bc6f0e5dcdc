// A model of the season's report, as it was once worked out by hand from STOPOVERS.
import random
import server/scenarios
import ../coverage { Span }
import ../helpers { at, pulse, span, swinging }
import ./station {
  add_receiver, field, listen, report, rows, season, send, set_up_station, stays, time_field,
  with_server,
}

with scenarios

pub data Bird { name: Text, species: Text, code: Int, interval: Duration, life: Span }

// Two share a code, and the order of their names isn't that of their codes.
pub fn flock() -> List<Bird> {
  [
    Bird { name: "B", species: "SWTH", code: 9, interval: 300s, life: span(0h, 999h) },
    Bird { name: "a", species: "SWTH", code: 1, interval: 300s, life: span(0h, 96h) },
    Bird { name: "a-1", species: "SWTH", code: 9, interval: 293s, life: span(24h, 999h) },
    Bird { name: "b", species: "REVI", code: 5, interval: 300s, life: span(12h, 999h) },
  ]
}

pub const posts: List<(Text, Text)> = [("dune", "cape"), ("marsh", "bay"), ("post", "cape")]

fn in_hours(seconds: F64) -> Text {
  if seconds == F64.infinity() { "unknown" } else { (seconds / 3_600.0).to_fixed(2) }
}

fn seconds_to(stopover: Str, end: Str) -> F64 {
  (time_field(stopover, end) - time_field(stopover, "first")).float_seconds()
}

fn model_least(stopover: Str) -> F64 {
  seconds_to(stopover, if field(stopover, "ending") == "fallen" { "since" } else { "last" })
}

// An unknown length is infinite.
pub fn model_most(stopover: Str) -> F64 {
  match field(stopover, "ending") {
    some("left") => model_least(stopover)
    some("gone") => seconds_to(stopover, "by")
    else => F64.infinity()
  }
}

fn listed_spans(question: Str) -> List<(Moment, Moment)> {
  rows(question).map(row => (time_field(row, "from"), time_field(row, "to")))
}

fn model_why(bird: Bird, site: Str, stopover: Str) -> Text {
  last = time_field(stopover, "last")
  if field(stopover, "ending") == "fallen" { return "fallen" }
  if bird.life.to <= last + 24h { return "expiry" }

  var has_reported = false, offline = List<Text>()
  for (receiver, place) in posts {
    spans = listed_spans("COVERAGE {receiver}")
    if place != site or spans.all(((from, _)) => from > last) { continue }
    if spans.any(((_, to)) => to >= last + 24h) { has_reported = true }
    has_listened = spans.any(((from, to)) => from <= last and last + 24h <= to)
      and not listed_spans("IGNORED {receiver}")
        .any(((from, to)) => from <= last + 24h and last < to)
    if not has_listened { offline.push(receiver) }
  }

  if not has_reported { return "waiting" }
  if offline.is_empty() { "noise" } else { "outage receivers={offline.join(",")}" }
}

pub data ModelLine { text: Text, least: F64 = 0.0, most: F64 = 0.0 }

pub fn model_stays(from: Moment, to: Moment) -> List<ModelLine> {
  var lines = List<ModelLine>()
  for bird in flock() {
    start = "{bird.name} species={bird.species}"
    found = rows("STOPOVERS {bird.name}").filter(row => from <= time_field(row, "first") < to)
    if found.is_empty() and from <= bird.life.from < to {
      lines.push(ModelLine { text: "{start} stopovers=0" })
    }

    for site in ["bay", "cape"] {
      here = found.filter(row => field(row, "site") == site)
      last = here.last() else continue
      (least, most) = (here.sum(row => model_least(row)), here.sum(row => model_most(row)))
      var text = "{start} site={site} stopovers={here.size} first={time_field(here[0], "first")}"
        + " last={time_field(last, "last")} least={in_hours(least)} most={in_hours(most)}"
      if here.last_where(row => model_most(row) == F64.infinity()) is some(unended) {
        text += " why={model_why(bird, site, unended)}"
      }

      if field(last, "heading") is some(heading) { text += " heading={heading}" }
      lines.push(ModelLine { text, least, most })
    }
  }

  lines
}

fn model_median(values: [F64]) -> Text {
  var rest = values.sorted_by(value => value)
  while rest.size > 2 { rest = rest[1..rest.size - 1] }
  in_hours(rest.sum() / F64(rest.size))
}

pub fn model_season(listed: [ModelLine]) -> List<Text> {
  var lines = List<Text>()
  for species in ["REVI", "SWTH"] {
    birds = listed.filter(line => field(line.text, "species") == species)
    for site in ["bay", "cape"] {
      here = birds.filter(line => field(line.text, "site") == site)
      if here.is_empty() { continue }
      stopped = here.filter(line => line.most >= 3_600.0)
      var text = "{species} site={site} passed={here.size - stopped.size} stopped={stopped.size}"
      if not stopped.is_empty() {
        text += " unknown={stopped.count(line => line.most == F64.infinity())}"
          + " median_least={model_median(stopped.map(line => line.least))}"
          + " median_most={model_median(stopped.map(line => line.most))}"
      }

      var separator = " headings="
      for point in "N NE E SE S SW W NW".words() {
        count = stopped.count(line => field(line.text, "heading") == point)
        if count == 0 { continue }
        text += "{separator}{point}:{count}"
        separator = ","
      }

      lines.push(text)
    }

    unheard = birds.count(line => field(line.text, "stopovers") == "0")
    if unheard > 0 { lines.push("{species} unheard={unheard}") }
  }

  lines
}

// ## Drawn seasons

// A generated list is too short and too quiet to fill a season, so this draws one from a seed. Time
// goes in slots of 12 hours.
pub fn report_drawn_season(edit rng: random.Rng) {
  for (receiver, _) in posts {
    for slot in 0..rng.below(6) + 12 {
      if rng.below(8) > 0 { listen(receiver, 12h * slot, 12h * (slot + 1)) }
    }
  }

  for bird in flock() {
    details = "{bird.species} {bird.code} {bird.interval.ms()} {bird.life.from} {bird.life.to}"
    expect send("ann", "TAG {bird.name} {details}") == "OK"
    for _ in 0..rng.below(5) {
      (receiver, _) = posts[rng.below(3)]
      (from, length) = (12h * rng.below(12), [30m, 30m, 1h, 5h, 20h, 55h][rng.below(6)])
      heard = List.filled_by(length / bird.interval + 1, i => {
        pulse(from + bird.interval * i, if length == 55h { -80 } else { swinging(i) }, antenna: 0)
      })

      expect send(receiver, report(from, from + length, heard, bird.code)) == "OK"
    }
  }
}

test "the season's report agrees with a model, whatever was heard and missed" (seed: u64) {
  set_time_limit(120s)
  with_server(() => {
    set_up_station("")
    add_receiver("post", :cape)
    var rng = random.new(seed)
    report_drawn_season(edit rng)

    cut = 12h * (1 + rng.below(11))
    for (from, to) in [(0h, 720h), (0h, cut), (cut, 720h)] {
      expected = model_stays(at(from), at(to))
      expect stays(from, to) == expected.map(line => line.text)
      expect season(from, to) == model_season(expected)
    }
  })
}
