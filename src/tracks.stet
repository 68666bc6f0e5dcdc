// Works out where tags have been heard. It starts from the saved detections every time, so it
// doesn't matter what order they arrived in, or when a tag was registered.
import ./identify { identify }
import ./names { Name }
import ./pulses { merge_echoes }
import ./refusal { Refusal }
import ./state { State }
import ./tags { Code, Tag }
import ./visits { Visit }

// All that's known of one tag. The visits are in the order that they start.
pub data Track { name: Name, tag: Tag, visits: List<Visit> = [] }

pub fn of_tag(state: State, name: Name) -> Track {
  tag = state.tags.get(name) else fail Refusal.missing
  of_code(state, tag.code).first_where(track => track.name == name)
    else panic("a tag is among those with its code")
}

// Tags that share a code compete for its detections, so they're always worked out together.
pub fn of_code(state: State, code: Code) -> List<Track> {
  var tracks = state.tags_with(code).map(((name, tag)) => Track { name, tag })
  tags = tracks.map(track => track.tag)
  for receiver in state.receivers.all().keys() {
    pulses = merge_echoes(state.detections_of(code, receiver))
    for i, sightings in identify(pulses, tags) {
      tracks[i].visits.append(visits.group(receiver, sightings.chains))
    }
  }

  for edit track in tracks { track.visits.sort_by(visit => visit.span.from) }

  tracks
}
