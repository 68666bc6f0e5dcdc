// Answers researchers' questions. Each answer is a list of lines.
import server/store
import ./directions { compass_point }
import ./names { Name }
import ./protocol { Question }
import ./refusal { Refusal }
import ./state { Snapshot, State }
import ./stopovers { Stopover }
import ./tracks

pub fn answer(state: Snapshot, question: Question) -> List<Text> {
  match question {
    :tags => list_tags(state)
    :sites => list_sites(state)
    :receivers => list_receivers(state)
    :coverage(receiver) => list_coverage(state, receiver)
    :visits(tag) => list_visits(state, tag)
    :stopovers(tag) => list_stopovers(state, tag)
    :fallen => list_fallen(state)
  }
}

fn list_tags(state: State) -> List<Text> {
  state.tags.all().to_list().map(((name, tag)) => {
    "{name} species={tag.species} code={tag.code} interval={tag.interval.ms()}"
      + " fitted={tag.fitted} expires={tag.expires}"
  })
}

fn list_sites(state: State) -> List<Text> {
  state.sites.all()
    .to_list()
    .map(((name, site)) => { "{name} latitude={site.latitude} longitude={site.longitude}" })
}

fn list_receivers(state: State) -> List<Text> {
  state.receivers.all()
    .to_list()
    .map(((name, receiver)) => { "{name} site={receiver.site} retired={receiver.is_retired}" })
}

fn list_coverage(state: Snapshot, receiver: Name) -> List<Text> {
  if not state.receivers.has(receiver) { fail Refusal.missing }
  coverage = store.read_state(copy state, saved => saved.coverage(receiver))
  coverage.spans.map(span => "{receiver} from={span.from} to={span.to}")
}

fn list_visits(state: Snapshot, tag: Name) -> List<Text> {
  tracks.of_tag(state, tag).visits().map(visit => {
    "{tag} receiver={visit.receiver} first={visit.span.from} last={visit.span.to}"
      + " pulses={visit.pulse_count()} peak={visit.peak_signal()}"
  })
}

fn list_stopovers(state: Snapshot, tag: Name) -> List<Text> {
  tracks.of_tag(state, tag).stopovers(state).map(stopover => "{tag} {describe(stopover)}")
}

fn describe(stopover: Stopover) -> Text {
  "site={stopover.site} first={stopover.span.from} last={stopover.span.to}"
    + " hours={hours(stopover.length())} visits={stopover.visits.size}"
    + " offline={hours(stopover.offline)} ending={describe_ending(stopover)}"
    + describe_direction(stopover)
}

fn describe_ending(stopover: Stopover) -> Text {
  if stopover.fall is some(fall) { return "fallen since={fall.since}" }
  match stopover.ending {
    :open => "open"
    :left => "left"
    :gone(by) => "gone by={by}"
  }
}

fn describe_direction(stopover: Stopover) -> Text {
  match directions.of(stopover) {
    some(:to_site(bearing, site)) => " heading={compass_point(bearing)} bearing={bearing} to={site}"
    some(:by_antennas(bearing)) => " heading={compass_point(bearing)} bearing={bearing}"
    none => ""
  }
}

fn hours(length: Duration) -> Text { (length.float_seconds() / 3_600.0).to_fixed(2) }

fn list_fallen(state: Snapshot) -> List<Text> {
  var lines = List<Text>()
  for code in Set.of(state.tags.all().values().map(tag => tag.code)) {
    for track in tracks.of_code(state, code) {
      fall = track.stopovers(state).filter_map(stopover => stopover.fall).first() else continue
      last = track.sites[fall.site].visits.map(visit => visit.span.to).max()
        else panic("the tag was heard where it fell")
      lines.push(
        "{track.name} site={fall.site} receiver={fall.receiver} since={fall.since} last={last}"
      )
    }
  }

  lines.sorted()
}
