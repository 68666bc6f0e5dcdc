import ./helpers { span }
import ./stays { Most }

fn stay(least: Duration, most: Most, site: Name = "cape") -> Stay {
  Stay { site, stopovers: 1, span: span(0h, least), least, most, bearing: none }
}

fn exact(length: Duration, site: Name = "cape") -> Stay { stay(length, :known(length), site) }

test median {
  [5h], 1             => some(Median { lower: 5h, upper: 5h })
  [9h, 1h, 5h], 3     => some(Median { lower: 5h, upper: 5h })
  [9h, 1h, 5h, 1h], 4 => some(Median { lower: 1h, upper: 5h })
  [9h, 1h], 3         => some(Median { lower: 9h, upper: 9h })
  [9h, 1h, 5h], 4     => some(Median { lower: 5h, upper: 9h })
  [9h, 1h], 4         => none
  [], 1               => none
}

test "a bird has passed only if it can't have stayed for an hour" {
  expect has_passed(exact(1h - 1us))
  expect not has_passed(each(exact(1h), stay(1m, :known(1h)), stay(0s, :fallen)))
}

test "a bird that passed is in neither the medians nor the headings" {
  passing = Stay { ..exact(5m), bearing: 90 }
  expect at_site("cape", [passing]) == SiteSummary { site: "cape", passed: 1, stopped: none }

  five_hours = Median { lower: 5h, upper: 5h }
  expect at_site("cape", [passing, Stay { ..exact(5h), bearing: 180 }]).stopped == Stopped {
    birds: 1,
    unknown: 0,
    median_least: five_hours,
    median_most: five_hours,
    bearings: [180],
  }
}

test "species and sites are in order of their bytes, and a species may have no site" {
  entries = [
    Entry { tag: "a", species: "thrush", stay: exact(1h, "cape") },
    Entry { tag: "b", species: "thrush", stay: exact(1h, "Pond") },
    Entry { tag: "c", species: "Vireo", stay: none },
    Entry { tag: "d", species: "thrush", stay: exact(1h, "bay") },
  ]
  expect sum_up(entries).map(each => {
    "{each.species} {each.unheard}:{each.sites.map(here => " {here.site}").join("")}"
  }) == ["Vireo 1:", "thrush 0: Pond bay cape"]
}
