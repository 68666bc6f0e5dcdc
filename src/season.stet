// Sums up the birds' stays by species and site.
part proofs/season

import ./names { Name }
import ./pulses { Bearing }
import ./stays { Entry, Stay }

// A bird that's known to have stayed for less than this was only passing.
const min_stop = 1h

// The mean of these two, which are the same for an odd number. It isn't worked out until it's
// printed, since it may fall between two microseconds.
pub data Median { lower: Duration, upper: Duration }

// The birds that stopped at a site.
pub data Stopped {
  birds: Size,
  unknown: Size,
  median_least: Median,
  median_most: Median?,
  bearings: List<Bearing>,
}

pub data SiteSummary { site: Name, passed: Size, stopped: Stopped? }

pub data Summary { species: Name, sites: List<SiteSummary>, unheard: Size }

spec fn was_passing(stay: Stay) -> Bool { stay.most is :known(most) and most < 1h }

// Whether `value` would be at `rank`, counting from 0, if the lengths were in order.
spec fn has_rank(lengths: [Duration], rank: Int, value: Duration) -> Bool {
  lengths.count(each => each < value) <= rank < lengths.count(each => each <= value)
}

spec fn Median.is_middle_of(self, known: [Duration], count: Int) -> Bool {
  has_rank(known, (count - 1) / 2, @lower) and has_rank(known, count / 2, @upper)
}

spec fn Stopped.sums_up(self, stopped: [Stay]) -> Bool {
  known = stopped.filter_map(stay => stay.most.length())
  @birds == stopped.size
    and @unknown == stopped.count(stay => stay.most is not :known(_))
    and @median_least.is_middle_of(stopped.map(stay => stay.least), @birds)
    and match @median_most {
      some(middle) => middle.is_middle_of(known, @birds)
      none => 2 * @unknown >= @birds
    }
}

spec fn SiteSummary.sums_up(self, here: [Stay]) -> Bool {
  opaque

  @passed == here.count(stay => was_passing(stay)) and match @stopped {
    some(stopped) => stopped.sums_up(here.filter(stay => not was_passing(stay)))
      and @passed + stopped.birds == here.size
    none => @passed == here.size
  }
}

// Whether each entry counts just once, at its site or as unheard.
spec fn Summary.sums_up(self, entries: [Entry]) -> Bool {
  opaque

  heard = entries.filter_map(entry => entry.stay)
  @unheard == entries.count(entry => entry.stay is none)
    and (every stay in heard {
      any each in @sites { each.site == stay.site }
    })
    and (every j, later in @sites {
      every i in 0..j { @sites[i].site != later.site }
    })
    and every each in @sites { each.sums_up(heard.filter(stay => stay.site == each.site)) }
}

// The species, and each one's sites, are in order of name.
pub fn sum_up(entries: [Entry]) -> List<Summary> {
  // Each entry counts in just one summary.
  claim every entry in entries {
    any summary in result { summary.species == entry.species }
  }

  claim every j, later in result {
    every i in 0..j { result[i].species != later.species }
  }

  claim every summary in result {
    summary.sums_up(entries.filter(entry => entry.species == summary.species))
  }

  by_species = entries.group_by(entry => entry.species)
  by_species.keys().sorted().map(species => of_species(species, by_species[species]))
}

fn of_species(species: Name, entries: [Entry]) -> Summary {
  claim result.species == species and result.sums_up(entries)

  heard = entries.filter_map(entry => entry.stay)
  by_site = heard.group_by(stay => stay.site)
  prove every site, here in by_site { identical(here, heard.filter(stay => stay.site == site)) }
  names = by_site.keys().sorted()
  sites = names.map(site => at_site(site, by_site[site]))
  prove every stay in heard { names.has(stay.site) }
  prove every i, name in names { sites[i].site == name }
  prove every stay in heard {
    any each in sites { each.site == stay.site }
  }

  prove every each in sites { each.sums_up(heard.filter(stay => stay.site == each.site)) }
  Summary { species, sites, unheard: entries.count(entry => entry.stay is none) }
}

fn at_site(site: Name, here: [Stay]) -> SiteSummary {
  claim result.site == site and result.sums_up(here)

  stopped = here.filter(stay => not has_passed(stay))
  SiteSummary {
    site,
    passed: here.count(has_passed),
    stopped: if stopped.is_empty() { none } else { of_stopped(stopped) },
  }
}

fn has_passed(stay: Stay) -> Bool { stay.most.length() is some(most) and most < min_stop }

fn of_stopped(stopped: [Stay]) -> Stopped {
  require stopped.size > 0
  claim result.sums_up(stopped)

  birds = stopped.size
  known = stopped.filter_map(stay => stay.most.length())
  Stopped {
    birds,
    unknown: birds - known.size,
    median_least: median(stopped.map(stay => stay.least), birds) else panic("all are known"),
    median_most: median(known, birds),
    bearings: stopped.filter_map(stay => stay.bearing),
  }
}

// The median of `count` lengths. Those that aren't in `known` rank above all that are, and it's
// none if it needs one of them.
fn median(known: [Duration], count: Size) -> Median? {
  require count > 0
  claim match result {
    some(middle) => middle.is_middle_of(known, count)
    none => known.size <= count / 2
  }

  ranked = known.sorted()
  upper = try ranked.get(count / 2)

  // Each of the middle two has its rank among the unsorted lengths too.
  proof ranks_in_order(known, ranked, (count - 1) / 2)
  proof ranks_in_order(known, ranked, count / 2)
  Median { lower: ranked[(count - 1) / 2], upper }
}
