// A stay is all of a bird's stopovers at one site in a window of time. Its end may not have been
// seen, so it has a least and a most length.
import ./coverage { Span }
import ./directions
import ./names { Name }
import ./pulses { Bearing }
import ./stopovers { Obstacle, Stopover }
import ./tags { Tag }

// Unlike a Span, it leaves out `to`, so that windows can follow each other.
pub data Window { from: Moment, to: Moment }

fn Window.has(self, at: Moment) -> Bool { @from <= at < @to }

// The longest that the bird can have stayed, or why that's unknown.
pub type Most = known(Duration) | fallen | open(Obstacle)

pub fn Most.length(self) -> Duration? {
  if self is :known(length) { length } else { none }
}

pub data Stay {
  site: Name,
  stopovers: Size,
  span: Span,
  least: Duration,
  most: Most,
  bearing: Bearing?,  // Where it set off for at the end.
}

// A line of STAYS. It has no stay if the tag was fitted in the window and had no stopover in it.
pub data Entry { tag: Name, species: Name, stay: Stay? }

// Returns a tag's entries, in order of site. `found` is its stopovers, in the order that they
// start.
pub fn of_tag(name: Name, tag: Tag, found: [Stopover], window: Window) -> List<Entry> {
  chosen = found.filter(stopover => window.has(stopover.span.from))
  if chosen.is_empty() and window.has(tag.fitted) {
    return [Entry { tag: name, species: tag.species, stay: none }]
  }

  sites = Set.of(chosen.map(stopover => stopover.site)).keys().sorted()
  sites.map(site => Entry {
    tag: name,
    species: tag.species,
    stay: add_up(chosen.filter(stopover => stopover.site == site)),
  })
}

fn add_up(here: [Stopover]) -> Stay {
  require here.size > 0

  last = here[here.size - 1]
  Stay {
    site: last.site,
    stopovers: here.size,
    span: Span { from: here[0].span.from, to: last.span.to },
    least: here.sum(stopover => stopover.length()),
    most: total_most(here),
    bearing: directions.of(last)?.bearing(),
  }
}

// If several ends are unknown, the last gives the reason.
fn total_most(here: [Stopover]) -> Most {
  var total = 0s
  for stopover in reverse here {
    most = most_of(stopover)
    total += most.length() else return most
  }

  :known(total)
}

fn most_of(stopover: Stopover) -> Most {
  if stopover.fall is not none { return :fallen }
  match stopover.ending {
    :open => :open(stopover.obstacle else panic("an open stopover has an obstacle"))
    :left => :known(stopover.length())
    :gone(by) => :known(by - stopover.span.from)
  }
}
