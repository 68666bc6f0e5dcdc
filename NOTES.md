# Notes

## Open questions
- **Do two visits count as one for flights at the site that was left, too?** The ticket's cases only need it
  at the far site, but its words cover any receiver, and so does the program. So if a bird is heard right up
  to an outage and right after it, no far visit that begins during that outage is a flight. The price is
  that a real trip there and back within the outage is missed.

## Rules that must always hold
1. A lone detection never establishes a visit.
2. No detection belongs to two birds.
3. A tag is never seen before it was fitted.
4. A receiver going offline, or being ignored, is never taken as a bird leaving.
5. What the server has confirmed is never lost, and sending it twice or late changes no answer. Only a
   researcher's corrections depend on their order: of an `IGNORE` and an `UNIGNORE`, the later one holds.
6. Only a receiver can say what it heard, and only researchers can register tags, say what's ignored or
   see the birds.
7. While a fall stands, no time after it counts as the bird's stay at or near that site, and the
   tag's going quiet is never a departure there.
8. Reports of later hours that show neither movement nor a flight never take a fall back, or move it
   by more than an hour. Once it's listed, no storm or fence in later hours does either. A fall rests
   on visits, which later detections can change, so there are four exceptions:
   - A storm or a fence can hide the return that ruled out a flight, since doubtful pulses aren't a
     return. Or it can cut a far visit in two. A far visit then counts as a flight, and takes the fall back.
   - A fence whose ticks aren't recognized, as README.md describes, can pass for movement.
   - Dense noise can discredit hours of a slow tag's chain, and so undo the listed fall of a tag that
     sends every 30 s or slower.
   - Later clear hours can win back those that a fence hid, and so move a fall earlier.
9. No stopover has a gap of more than 168 hours between its visits.
10. Nothing counts as a flight if the bird would have had to fly impossibly fast to get there, or to
    get back from its arrival.
11. Each stopover in a window counts in exactly one line of `STAYS`, and each of those lines counts
    exactly once in `SEASON`.
12. An end that nobody saw is never taken as known. Whatever each stopped bird's stay was, from its
    `least` to its `most`, their median is from `median_least` to `median_most`.
13. An ignored detection is never part of a visit.
14. Once `UNIGNORE` has taken back all that was ignored, every answer is as if nothing ever had been.
15. A fence that's heard alone, before or after a bird, adds no hours to its stay, beyond the limits that
    README.md gives.
16. No heading depends on the receivers' names.
17. A signal that runs on across an outage or ignored time is never a new arrival. It runs on if its receiver
    listened for 10 minutes or less between two of its visits.

## Other rules
**Pulses and visits**
- Detections of one code within 20 ms at one receiver are one pulse, and the strongest stands for it.
  Chains that are only that far apart are in one rhythm, and make one visit.
- A chain may miss 9 pulses in a row. A gap may be off by 5 ms, plus 1 ms for each missed pulse.
- A pulse that fits several tags goes to the one whose chain is clearly longer and more complete, or
  else to none. Pulses in a storm don't count toward that.
- A chain can't win while another tag could have sent all of it, unless the beats that were heard rule
  that tag out. That takes 12 pulses if the other has half the interval. Two tags with the same code
  and interval are accepted, but get no visits while both are on birds. Pulses from one that's switched
  on before it's fitted can make a visit for the other.
- A chain that always misses the same number of beats is believed, since a receiver that scans its
  antennas hears a tag like that. So a machine that ticks once a minute is a 10 s tag.
- The more other detections of the code there are nearby, the more pulses a chain needs. Above about
  2.6 a second, nothing is believed.
- Chains that fit one tag in several rhythms at once, as an electric fence's do, aren't believed. Such
  a chain keeps each stretch of an hour or more in which the others have under half as many pulses.
- A chain also needs more pulses if, within 10 minutes, pulses in other rhythms that went to no bird
  keep the tag's spacing. So a brief visit beside a fence that fits the tag is only a doubt.
- A pulse within about 10 ms of when a machine was due to tick is a doubt, whatever its signal. The machine
  is recognized by up to 64 of its other ticks on each side, within 10 minutes.
- A pause of over 10 minutes between chains starts a new visit.

**Stopovers**
- A departure waits for every receiver of the site that had reported by the bird's last pulse, even
  one that never heard it. A retired one is waited for only by stopovers that began before it
  stopped. So a dead or retired receiver holds a stopover open, even if another hears nothing for weeks.
- A chain that fits the tag but was given to no bird starts the 24 hours again, unless it's within 10
  minutes of the last pulse. So at a very noisy site, stopovers stay open.
- Shorter silences aren't added up. At a site whose receiver switches off every day, a stopover stays
  open until the bird is heard far away.
- Silence after a tag expires isn't a departure.
- The next site gives a heading if it heard the bird within 24 hours. Of two that first heard it at
  the same instant, the nearer is the next. Antennas only give one if those that heard the last four pulses
  roughly agree.

**Fallen tags**
- In a still hour, a third of the tag's pulses and 80% of those heard are within 4 dB of their
  antenna's median for the spell's last two days. A spell skips an outage of any length, and forgives
  up to two restless hours in a row, and one for every four still ones.
- Of two receivers' spells, the first is the one that counts first, even if the other began sooner. An
  exact tie goes by the sites' names, and then the receivers'.
- Movement is judged by hours of the clock, in UTC. Each of the three may be a different receiver's,
  and they may come at any time after the fall, even within its 48 hours.
- A spell that's a new fall begins after the movement has stopped, or the flight has arrived.
- A tag has one fall at a time. If a site 40 km or more away also hears it lie still, with no flight
  between, that site lists an ordinary stopover.
- Only a flight from the site of the fall takes it back, and not one from a site nearby.

**The season's report**
- A tag was fitted in a window if that was at or after `from` and before `to`, as for a stopover.
- `why=fallen` is for a stopover that ends as `fallen`. An `open` one gives its own reason, even if the
  tag fell later or elsewhere.
- A bird's line has no `heading` if its last stopover there has none, even if an earlier one does.
- Times are exact until they're printed, so a bird whose `most` prints as 1.00 may have `passed`.
- A fall nearby doesn't cut short the `most` of a stopover that's `gone`. Rule 7 is about time that's
  counted, which is `hours` and `least`, and `most` is only a ceiling.

**Ignored time**
- It's an outage wherever it matters that a receiver listened: in a silent day, in a flight that's
  watched, in `offline`, in `why=outage` and in a still spell.
- It still counts as reported. So it doesn't change which receivers a departure waits for, whether a
  stopover is `waiting`, or when a spell has had its two hours to settle.
- A silent day includes its last instant, so ignoring from exactly 24 hours after a last pulse breaks it.
- A chain runs on across an ignored span, if that's short enough to pass for missed pulses.

**Records and connections**
- Amending a receiver's site moves its whole history. One that's really moved needs a new name.
- Nothing is ever deleted, and a report can't be withdrawn.
- A report may span any length of time, and may end up to a minute ahead of the server's clock.
- There's room for 100,000 each of tags, sites and receivers. An interval is from 1 s to 10 minutes.
- A line is at most 1,024 bytes, and a connection that's silent for 15 minutes is closed.
