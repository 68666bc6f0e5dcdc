// Decides whether a tag has fallen off, or its bird has died. That's a fact about the tag's whole
// history, and not about one stopover: it has fallen from the start of its first still spell, until
// movement or a flight takes that back.
import ./arrivals { min_km }
import ./coverage { Coverage }
import ./names { Name }
import ./pulses { Pulse }
import ./sites { Site }
import ./stillness { Spell }
import ./stopovers { Fall, Stopover }
import ./tags { Tag }

const min_moving_hours = 3

// What one receiver heard of the tag: the pulses of all its visits, in order.
pub data Watch {
  receiver: Name,
  site: Name,
  position: Site,
  coverage: Coverage,
  pulses: List<Pulse>,
}

// Returns the tag's stopovers as they read with its fall, if one stands.
pub fn apply(take found: List<Stopover>, watches: [Watch], tag: Tag) -> List<Stopover> {
  // One receiver is enough, since the others may barely hear the place where the tag lies.
  var spells = watches.map(watch => watch.first_spell(tag.fitted, tag))
  if spells.all(spell => spell is none) { return found }

  moving = watches.map(watch => stillness.moving_hours(watch.pulses, tag.interval))
  while first_known(spells, watches) is some((finder, spell)) {
    watch = watches[finder]
    fall = Fall { site: watch.site, receiver: watch.receiver, since: spell.since }
    area = Set.of(watches.filter_map(other => {
      if watch.position.route_to(other.position).km < min_km { some(other.site) } else { none }
    }))

    var moving_nearby = Set<Moment>()
    for i, hours in moving {
      if area.has(watches[i].site) { moving_nearby.extend(hours) }
    }

    signs_of_life = [end_of_movement(moving_nearby, fall.since), next_flight(found, fall)]
    taken_back = signs_of_life.filter_map(at => at).min() else return cut_short(found, fall, area)
    for i, edit next in spells {
      if next is some(stale) and stale.since < taken_back {
        next = watches[i].first_spell(taken_back, tag)
      }
    }
  }

  found
}

fn Watch.first_spell(self, from: Moment, tag: Tag) -> Spell? {
  stillness.first_spell(from, @pulses, tag.interval, @coverage)
}

// A spell that began sooner but took longer to be known doesn't count, or it would move the fall.
fn first_known(spells: [Spell?], watches: [Watch]) -> (Size, Spell)? {
  var found = List<(Size, Spell)>()
  for i, each in spells {
    if each is some(spell) { found.push((i, spell)) }
  }

  found.min_by(((i, spell)) => (spell.known_at, spell.since, watches[i].receiver[..]))
}

// When the first long enough run of moving hours after `since` ended. `moving` has their starts.
fn end_of_movement(moving: Set<Moment>, since: Moment) -> Moment? {
  for start in moving.keys().filter(hour => hour >= since).sorted() {
    var end = start
    while moving.has(end) { end += 1h }

    if end - start >= 1h * min_moving_hours { return end }
  }

  none
}

// When the tag next turned up far from where it fell.
fn next_flight(found: [Stopover], fall: Fall) -> Moment? {
  arrivals = found.filter_map(each => if each.site == fall.site { each.flight?.at } else { none })
  arrivals.filter(at => at > fall.since).min()
}

// `area` has the sites where the fall holds.
fn cut_short(take found: List<Stopover>, fall: Fall, area: Set<Name>) -> List<Stopover> {
  require every stopover in found { stopover.fall is none }

  // No time after the fall counts as the bird's stay there, and no stay that reaches it ends any
  // other way.
  claim every stopover in result {
    if area.has(stopover.site) {
      stopover.span.from + stopover.length() <= fall.since
        and (stopover.span.to < fall.since or stopover.fall == fall)
    }
  }

  // Only the stays that would begin after it are lost, and only those that reach it are changed.
  claim every stopover in found {
    if not area.has(stopover.site) or stopover.span.to < fall.since {
      any each in result { identical(each, stopover) }
    } else if stopover.span.from <= fall.since {
      any each in result { identical(each, Stopover { ..stopover, fall }) }
    }
  }

  var kept = List<Stopover>()
  for stopover in take found {
    if not area.has(stopover.site) or stopover.span.to < fall.since {
      kept.push(stopover)
    } else if stopover.span.from <= fall.since {
      kept.push(Stopover { ..stopover, fall })
    }
  }

  kept
}
