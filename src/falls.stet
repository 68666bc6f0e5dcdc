// Decides whether a tag has fallen off, or its bird has died. That's a fact about the tag's whole
// history, and not about one stopover: it has fallen from the start of its first still spell, until
// movement or a flight takes that back.
import ./arrivals { min_km }
import ./coverage { Listening }
import ./names { Name }
import ./pulses { Pulse }
import ./sites { Site }
import ./stillness { Spell }
import ./stopovers { are_apart, Fall, Stopover }
import ./tags { Tag }

// What one receiver heard of the tag: the pulses of all its visits, in order.
pub data Watch {
  receiver: Name,
  site: Name,
  position: Site,
  listening: Listening,
  pulses: List<Pulse>,
}

// Returns the tag's stopovers as they read with its fall, if one stands.
pub fn apply(take found: List<Stopover>, watches: [Watch], tag: Tag) -> List<Stopover> {
  claim match standing_fall(found, watches, tag) {
    some((fall, area)) => identical(result, found.filter_map(each => with_fall(each, fall, area)))
    none => identical(result, found)
  }

  claim every stopover in result {
    any each in found { is_same_but_for_fall(stopover, each) }
  }

  claim if are_apart(found) { are_apart(result) }

  (fall, area) = standing_fall(found, watches, tag) else return found
  cut_short(found, fall, area)
}

pub spec fn is_same_but_for_fall(one: Stopover, other: Stopover) -> Bool {
  identical(one, Stopover { ..other, fall: one.fall })
}

// How the stopover reads after a fall, or none if it isn't listed.
pub spec fn with_fall(stopover: Stopover, fall: Fall, area: Set<Name>) -> Stopover? {
  if area.has(stopover.site) and fall.since < stopover.span.from {
    none
  } else if area.has(stopover.site) and fall.since <= stopover.span.to {
    Stopover { ..stopover, fall }
  } else {
    stopover
  }
}

spec fn Watch.is_near(self, site: Name, watches: [Watch]) -> Bool {
  any other in watches {
    other.site == site and @position.route_to(other.position).km < 40.0
  }
}

spec fn Watch.has_movement_nearby(
  self,
  hour: Moment,
  watches: [Watch],
  moving: [List<Moment>],
) -> Bool {
  any i, hours in moving {
    i < watches.size and @is_near(watches[i].site, watches) and hours.has(hour)
  }
}

spec fn has_flown(found: [Stopover], site: Name, since: Moment) -> Bool {
  any each in found {
    each.site == site and each.flight is some(arrival) and arrival.at > since
  }
}

// Whether a flight, or three hours of movement, came after `since`.
spec fn Watch.shows_life(
  self,
  since: Moment,
  found: [Stopover],
  watches: [Watch],
  moving: [List<Moment>],
) -> Bool {
  has_flown(found, @site, since) or any hour: Moment {
    since <= hour
      and @has_movement_nearby(hour, watches, moving)
      and @has_movement_nearby(hour + 1h, watches, moving)
      and @has_movement_nearby(hour + 2h, watches, moving)
  }
}

// Returns the fall, and the sites where it holds.
pub fn standing_fall(found: [Stopover], watches: [Watch], tag: Tag) -> (Fall, Set<Name>)? {
  spec all_moving = watches.map(watch => stillness.moving_hours(watch.pulses, tag.interval))

  // A fall is a still spell that nothing has taken back, and it holds just at the sites nearby.
  claim if result is some((fall, area)) {
    any watch in watches {
      fall.site == watch.site
        and fall.receiver == watch.receiver
        and watch.lay_still(fall.since, tag)
        and not watch.shows_life(fall.since, found, watches, all_moving)
        and every site: Name { area.has(site) == watch.is_near(site, watches) }
    }
  }

  // The first spell to be known is the fall, unless a flight or movement has taken it back.
  spec first = first_known(watches.map(watch => watch.first_spell(tag.fitted, tag)), watches)
  claim if first is some((finder, spell)) {
    watches[finder].shows_life(spell.since, found, watches, all_moving)
      or (result is some((fall, _))
        and fall.since == spell.since
        and fall.receiver == watches[finder].receiver)
  }

  // One receiver is enough, since the others may barely hear the place where the tag lies.
  var spells = watches.map(watch => watch.first_spell(tag.fitted, tag))
  if spells.all(spell => spell is none) { return none }

  moving = watches.map(watch => stillness.moving_hours(watch.pulses, tag.interval))
  spec first_spells = spells
  while first_known(spells, watches) is some((finder, spell)) {
    invariant spells.size == watches.size
    invariant every i, each in spells {
      if each is some(next) { watches[i].lay_still(next.since, tag) }
    }

    invariant spells == first_spells
      or (first is some((i, earliest))
        and watches[i].shows_life(earliest.since, found, watches, moving))

    watch = watches[finder]
    fall = Fall { site: watch.site, receiver: watch.receiver, since: spell.since }
    taken_back = watch.next_sign_of_life(spell.since, found, watches, moving)
      else return (fall, watch.area(watches))
    spells = List.filled_by(spells.size, i => {
      if spells[i] is some(stale) and stale.since < taken_back {
        watches[i].first_spell(taken_back, tag)
      } else {
        spells[i]
      }
    })
  }

  none
}

spec fn Watch.lay_still(self, since: Moment, tag: Tag) -> Bool {
  any from: Moment { @first_spell(from, tag)?.since == since }
}

fn Watch.area(self, watches: [Watch]) -> Set<Name> {
  claim every site: Name { result.has(site) == @is_near(site, watches) }

  var area = Set<Name>()
  for other in watches {
    if @position.route_to(other.position).km < min_km { area.add(other.site) }
  }

  area
}

// `moving` has each watch's moving hours.
fn Watch.next_sign_of_life(
  self,
  since: Moment,
  found: [Stopover],
  watches: [Watch],
  moving: [List<Moment>],
) -> Moment? {
  claim (result is not none) == @shows_life(since, found, watches, moving)

  area = @area(watches)
  var moving_nearby = Set<Moment>()
  for i, hours in moving {
    invariant every hour: Moment {
      moving_nearby.has(hour) == any k in 0..i {
        k < watches.size and area.has(watches[k].site) and moving[k].has(hour)
      }
    }

    if area.has(watches[i].site) { moving_nearby.extend(hours) }
  }

  prove every hour: Moment {
    moving_nearby.has(hour) == @has_movement_nearby(hour, watches, moving)
  }

  [end_of_movement(moving_nearby, since), next_flight(found, @site, since)]
    .filter_map(at => at)
    .min()
}

fn Watch.first_spell(self, from: Moment, tag: Tag) -> Spell? {
  stillness.first_spell(from, @pulses, tag.interval, @listening)
}

// A spell that began sooner but took longer to be known doesn't count, or it would move the fall.
fn first_known(spells: [Spell?], watches: [Watch]) -> (Size, Spell)? {
  claim if result is some((i, spell)) { i < spells.size and spells[i] == spell }
  claim every each in spells {
    if each is some(other) {
      result is some((_, spell)) and spell.known_at <= other.known_at
    }
  }

  var found = List<(Size, Spell)>()
  for i, each in spells {
    invariant every k in 0..i {
      if spells[k] is some(spell) {
        any pair in found { pair.1 == spell }
      }
    }

    if each is some(spell) { found.push((i, spell)) }
  }

  found.min_by(((i, spell)) => {
    (spell.known_at, spell.since, watches[i].site[..], watches[i].receiver[..])
  })
}

spec fn begins_run(moving: Set<Moment>, hour: Moment) -> Bool {
  moving.has(hour) and moving.has(hour + 1h) and moving.has(hour + 2h)
}

// When the first run of three or more moving hours after `since` ended. `moving` has their starts.
fn end_of_movement(moving: Set<Moment>, since: Moment) -> Moment? {
  claim (result is not none) == any hour: Moment { since <= hour and begins_run(moving, hour) }

  starts = moving.keys().filter(hour => hour >= since).sorted()
  prove every hour: Moment { starts.has(hour) == (moving.has(hour) and hour >= since) }
  for start in starts {
    if not (moving.has(start + 1h) and moving.has(start + 2h)) { continue }
    var end = start
    while moving.has(end) { end += 1h }

    return end
  }

  none
}

// When the tag next turned up far from where it fell.
fn next_flight(found: [Stopover], site: Name, since: Moment) -> Moment? {
  claim (result is not none) == has_flown(found, site, since)

  arrivals = found.filter_map(each => if each.site == site { each.flight?.at } else { none })
  arrivals.filter(at => at > since).min()
}

// `area` has the sites where the fall holds.
fn cut_short(take found: List<Stopover>, fall: Fall, area: Set<Name>) -> List<Stopover> {
  require every stopover in found { stopover.fall is none }

  // No time after the fall counts as the bird's stay there, and no stopover that reaches it ends
  // any other way.
  claim every stopover in result {
    if area.has(stopover.site) {
      stopover.span.from + stopover.length() <= fall.since
        and (stopover.span.to < fall.since or stopover.fall == fall)
    }
  }

  // Only the stopovers that would begin after it are lost, and only those that reach it are
  // changed. None is added or repeated.
  claim identical(result, found.filter_map(each => with_fall(each, fall, area)))

  claim if are_apart(found) { are_apart(result) }

  var kept = List<Stopover>()
  for stopover in take found {
    if not area.has(stopover.site) or stopover.span.to < fall.since {
      kept.push(stopover)
    } else if stopover.span.from <= fall.since {
      kept.push(Stopover { ..stopover, fall })
    }
  }

  kept
}
