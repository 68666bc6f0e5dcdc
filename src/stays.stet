// A stay is all of a bird's stopovers at one site in a window of time. Its end may not have been
// seen, so it has a least and a most length.
import ./coverage { Span, Window }
import ./directions
import ./names { Name }
import ./pulses { Bearing }
import ./stopovers { Obstacle, Stopover }
import ./tags { Tag }

// The longest that the bird can have stayed, or why that's unknown.
pub type Most = known(Duration) | fallen | open(Obstacle)

pub fn Most.length(self) -> Duration? {
  if self is :known(length) { length } else { none }
}

pub data Stay {
  site: Name,
  stopovers: Size,
  span: Span,
  least: Duration,
  most: Most,
  bearing: Bearing?,  // Where it set off for at the end.
}

// A line of STAYS. It has no stay if the tag was fitted in the window and had no stopover in it.
pub data Entry { tag: Name, species: Name, stay: Stay? }

spec fn is_counted(stopover: Stopover, window: Window) -> Bool {
  window.from <= stopover.span.from and stopover.span.from < window.to
}

spec fn has_known_end(stopover: Stopover) -> Bool {
  stopover.fall is none and stopover.ending is not :open
}

// The time from its first pulse until the bird is known to have gone.
spec fn longest(stopover: Stopover) -> Duration {
  (if stopover.ending is :gone(by) { by } else { stopover.span.to }) - stopover.span.from
}

spec fn is_most_of(here: [Stopover], most: Most) -> Bool {
  match here.last_where(stopover => not has_known_end(stopover)) {
    none => most is :known(length) and length == here.sum(stopover => longest(stopover))
    some(last) => if last.fall is none {
      most is :open(obstacle) and last.obstacle == obstacle
    } else {
      most is :fallen
    }
  }
}

spec fn Stay.adds_up(self, here: [Stopover]) -> Bool {
  @stopovers == here.size
    and here.size > 0
    and @span.from == here[0].span.from
    and @span.to == here[here.size - 1].span.to
    and @least == here.sum(stopover => stopover.length())
    and is_most_of(here, @most)
}

// Returns a tag's entries, in order of site. `found` is its stopovers, in the order that they
// start.
pub fn of_tag(name: Name, tag: Tag, found: [Stopover], window: Window) -> List<Entry> {
  claim every entry in result { entry.tag == name and entry.species == tag.species }

  // Each stopover in the window counts in just one entry, and no other stopover counts in any.
  claim every stopover in found {
    if is_counted(stopover, window) {
      any entry in result { entry.stay?.site == stopover.site }
    }
  }

  claim every j, later in result {
    every i in 0..j { result[i].stay?.site != later.stay?.site }
  }

  spec counted = found.filter(stopover => is_counted(stopover, window))
  claim every entry in result {
    if entry.stay is some(stay) { stay.adds_up(counted.filter(each => each.site == stay.site)) }
  }

  claim (any entry in result { entry.stay is none })
    == (window.from <= tag.fitted < window.to and counted.size == 0)

  chosen = found.filter(stopover => window.has(stopover.span.from))
  prove identical(chosen, counted)
  if chosen.is_empty() and window.has(tag.fitted) {
    return [Entry { tag: name, species: tag.species, stay: none }]
  }

  by_site = chosen.group_by(stopover => stopover.site)
  var entries = List<Entry>()
  sites = by_site.keys().sorted()
  for done, site in sites {
    invariant entries.size == done
    invariant every i, entry in entries {
      entry.tag == name
        and entry.species == tag.species
        and entry.stay is some(stay)
        and stay.site == sites[i]
        and stay.adds_up(counted.filter(each => each.site == stay.site))
    }

    here = by_site[site]
    prove identical(here, counted.filter(each => each.site == site))
    entries.push(Entry { tag: name, species: tag.species, stay: at_site(site, here) })
  }

  entries
}

fn at_site(site: Name, here: [Stopover]) -> Stay {
  require here.size > 0
  claim result.site == site and result.adds_up(here)

  last = here[here.size - 1]
  Stay {
    site,
    stopovers: here.size,
    span: Span { from: here[0].span.from, to: last.span.to },
    least: here.sum(stopover => stopover.length()),
    most: total_most(here),
    bearing: directions.of(last)?.bearing(),
  }
}

// If several ends are unknown, the last gives the reason.
fn total_most(here: [Stopover]) -> Most {
  claim is_most_of(here, result)

  unended = here.last_where(stopover => stopover.fall is not none or stopover.ending is :open)
    else return :known(here.sum(stopover => most_of(stopover)))
  if unended.fall is not none { return :fallen }
  :open(unended.obstacle else panic("an open stopover has an obstacle"))
}

fn most_of(ended: Stopover) -> Duration {
  if ended.ending is :gone(by) { by - ended.span.from } else { ended.length() }
}
