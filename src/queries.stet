// Answers researchers' questions. Each answer is a list of lines.
import cores
import server/store
import ./coverage { Window }
import ./directions { compass_point, compass_points }
import ./names { Name }
import ./protocol { Question }
import ./pulses { Bearing }
import ./refusal { Refusal }
import ./season { Median, SiteSummary, Summary }
import ./state { Snapshot, State }
import ./stays { Entry, Most }
import ./stopovers { Fall, Stopover }
import ./tags { Code }
import ./tracks { Track }
import ./views { View }

pub fn answer(state: Snapshot, question: Question) -> List<Text> {
  match question {
    :tags => list_tags(state)
    :sites => list_sites(state)
    :receivers => list_receivers(state)
    :coverage(receiver) => list_coverage(state, receiver)
    :ignored(receiver) => list_ignored(state, receiver)
    :visits(tag) => list_visits(View(state), tag)
    :stopovers(tag) => list_stopovers(View(state), tag)
    :fallen => list_fallen(View(state))
    :stays(window) => list_stays(View(state), window)
    :season(window) => list_season(View(state), window)
  }
}

fn list_tags(state: State) -> List<Text> {
  state.tags.all().to_list().map(((name, tag)) => {
    "{name} species={tag.species} code={tag.code} interval={tag.interval.ms()}"
      + " fitted={tag.fitted} expires={tag.expires}"
  })
}

fn list_sites(state: State) -> List<Text> {
  state.sites.all()
    .to_list()
    .map(((name, site)) => { "{name} latitude={site.latitude} longitude={site.longitude}" })
}

fn list_receivers(state: State) -> List<Text> {
  state.receivers.all()
    .to_list()
    .map(((name, receiver)) => { "{name} site={receiver.site} retired={receiver.is_retired}" })
}

fn list_coverage(state: Snapshot, receiver: Name) -> List<Text> {
  if not state.receivers.has(receiver) { fail Refusal.missing }
  coverage = store.read_state(copy state, saved => saved.coverage(receiver))
  coverage.spans.map(span => "{receiver} from={span.from} to={span.to}")
}

fn list_ignored(state: Snapshot, receiver: Name) -> List<Text> {
  if not state.receivers.has(receiver) { fail Refusal.missing }
  ignored = store.read_state(copy state, saved => saved.ignored_at(receiver))
  ignored.windows.map(window => "{receiver} from={window.from} to={window.to}")
}

fn list_visits(view: View, tag: Name) -> List<Text> {
  tracks.of_tag(view, tag).visits().map(visit => {
    "{tag} receiver={visit.receiver} first={visit.span.from} last={visit.span.to}"
      + " pulses={visit.pulse_count()} peak={visit.peak_signal()}"
  })
}

fn list_stopovers(view: View, tag: Name) -> List<Text> {
  tracks.of_tag(view, tag).stopovers(view).map(stopover => "{tag} {describe(stopover)}")
}

fn describe(stopover: Stopover) -> Text {
  "site={stopover.site} first={stopover.span.from} last={stopover.span.to}"
    + " hours={hours(stopover.length())} visits={stopover.visits.size}"
    + " offline={hours(stopover.offline)} ending={describe_ending(stopover)}"
    + describe_direction(stopover)
}

fn describe_ending(stopover: Stopover) -> Text {
  if stopover.fall is some(fall) { return "fallen since={fall.since}" }
  match stopover.ending {
    :open => "open"
    :left => "left"
    :gone(by) => "gone by={by}"
  }
}

fn describe_direction(stopover: Stopover) -> Text {
  match directions.of(stopover) {
    some(:to_site(bearing, site)) => " heading={compass_point(bearing)} bearing={bearing} to={site}"
    some(:by_antennas(bearing)) => " heading={compass_point(bearing)} bearing={bearing}"
    none => ""
  }
}

fn hours(length: Duration) -> Text { seconds_as_hours(length.float_seconds()) }

fn median_hours(median: Median) -> Text {
  seconds_as_hours((median.lower + median.upper).float_seconds() / 2.0)
}

fn seconds_as_hours(seconds: F64) -> Text { (seconds / 3_600.0).to_fixed(2) }

fn codes_in_use(state: State) -> Set<Code> {
  Set.of(state.tags.all().values().map(tag => tag.code))
}

// Joins what `pick` makes of each tag's track and stopovers. Only one code's pulses are in memory
// at a time.
fn from_each_tag<T: Owned, E>(
  view: View,
  pick: fn(Track, [Stopover]) -> List<T> fails E,
) -> List<T> {
  var picked = List<T>()
  for code in codes_in_use(view.state) {
    for track in tracks.of_code(view, code) { picked.append(pick(track, track.stopovers(view))) }
  }

  picked
}

fn list_fallen(view: View) -> List<Text> {
  lines = from_each_tag(view, (track, found) => {
    fall = found.filter_map(stopover => stopover.fall).first() else return List<Text>()
    [describe_fall(track.name, fall, track.last_heard_at(fall.site))]
  })

  lines.sorted()
}

fn describe_fall(tag: Name, fall: Fall, last: Moment) -> Text {
  "{tag} site={fall.site} receiver={fall.receiver} since={fall.since} last={last}"
}

// Each tag's entries are in order of site.
fn entries_in(view: View, window: Window) -> List<Entry> {
  from_each_tag(view, (track, found) => {
    cores.compute(() => stays.of_tag(track.name, track.tag, found, window)) else fail Refusal.busy
  })
}

fn list_stays(view: View, window: Window) -> List<Text> {
  entries = entries_in(view, window)
  cores.compute(() => entries.sorted_by(entry => entry.tag[..]).map(describe_entry))
    else fail Refusal.busy
}

fn describe_entry(entry: Entry) -> Text {
  bird = "{entry.tag} species={entry.species}"
  stay = entry.stay else return "{bird} stopovers=0"
  heading = stay.bearing.map(bearing => " heading={compass_point(bearing)}") else ""
  "{bird} site={stay.site} stopovers={stay.stopovers} first={stay.span.from} last={stay.span.to}"
    + " least={hours(stay.least)} most={describe_most(stay.most)}{heading}"
}

fn describe_most(most: Most) -> Text {
  match most {
    :known(length) => hours(length)
    :fallen => "unknown why=fallen"
    :open(:expiry) => "unknown why=expiry"
    :open(:waiting) => "unknown why=waiting"
    :open(:outage(receivers)) => "unknown why=outage receivers={receivers.join(",")}"
    :open(:noise) => "unknown why=noise"
  }
}

fn list_season(view: View, window: Window) -> List<Text> {
  entries = entries_in(view, window)
  cores.compute(() => season.sum_up(entries).flat_map(describe_species)) else fail Refusal.busy
}

fn describe_species(summary: Summary) -> List<Text> {
  var lines = summary.sites.map(site => "{summary.species} {describe_site(site)}")
  if summary.unheard > 0 { lines.push("{summary.species} unheard={summary.unheard}") }
  lines
}

fn describe_site(summary: SiteSummary) -> Text {
  start = "site={summary.site} passed={summary.passed}"
  stopped = summary.stopped else return "{start} stopped=0"
  "{start} stopped={stopped.birds} unknown={stopped.unknown}"
    + " median_least={median_hours(stopped.median_least)}"
    + " median_most={stopped.median_most.map(median_hours) else "unknown"}"
    + describe_headings(stopped.bearings)
}

fn describe_headings(bearings: [Bearing]) -> Text {
  counts = compass_points.filter_map(point => {
    birds = bearings.count(bearing => compass_point(bearing) == point)
    if birds > 0 { "{point}:{birds}" } else { none }
  })

  if counts.is_empty() { "" } else { " headings={counts.join(",")}" }
}
