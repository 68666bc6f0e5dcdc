// Sums up the birds' stays by species and site.
import ./names { Name }
import ./pulses { Bearing }
import ./stays { Entry, Stay }

// A bird that's known to have stayed for less than this was only passing.
const min_stop = 1h

// The mean of these two, which are the same for an odd number. It isn't worked out until it's
// printed, since it may fall between two microseconds.
pub data Median { lower: Duration, upper: Duration }

// The birds that stopped at a site.
pub data Stopped {
  birds: Size,
  unknown: Size,
  median_least: Median,
  median_most: Median?,
  bearings: List<Bearing>,
}

pub data SiteSummary { site: Name, passed: Size, stopped: Stopped? }

pub data Summary { species: Name, sites: List<SiteSummary>, unheard: Size }

// The species, and each one's sites, are in order of name.
pub fn sum_up(entries: [Entry]) -> List<Summary> {
  by_species = entries.group_by(entry => entry.species)
  by_species.keys().sorted().map(species => of_species(species, by_species[species]))
}

fn of_species(species: Name, entries: [Entry]) -> Summary {
  by_site = entries.filter_map(entry => entry.stay).group_by(stay => stay.site)
  Summary {
    species,
    sites: by_site.keys().sorted().map(site => at_site(site, by_site[site])),
    unheard: entries.count(entry => entry.stay is none),
  }
}

fn at_site(site: Name, here: [Stay]) -> SiteSummary {
  stopped = here.filter(stay => not has_passed(stay))
  SiteSummary {
    site,
    passed: here.count(has_passed),
    stopped: if stopped.is_empty() { none } else { of_stopped(stopped) },
  }
}

fn has_passed(stay: Stay) -> Bool { stay.most.length() is some(most) and most < min_stop }

fn of_stopped(stopped: [Stay]) -> Stopped {
  require stopped.size > 0

  birds = stopped.size
  known = stopped.filter_map(stay => stay.most.length())
  Stopped {
    birds,
    unknown: birds - known.size,
    median_least: median(stopped.map(stay => stay.least), birds) else panic("all are known"),
    median_most: median(known, birds),
    bearings: stopped.filter_map(stay => stay.bearing),
  }
}

// The median of `count` lengths. Those that aren't in `known` rank above all that are, and it's
// none if it needs one of them.
fn median(known: [Duration], count: Size) -> Median? {
  require count > 0

  ranked = known.sorted()
  upper = try ranked.get(count / 2)
  Median { lower: ranked[(count - 1) / 2], upper }
}
