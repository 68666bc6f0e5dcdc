# Notes

## Rules that must always hold
1. A lone detection never establishes a visit.
2. No detection belongs to two birds.
3. A tag is never seen before it was fitted.
4. A receiver going offline, or being ignored, is never taken as a bird leaving or arriving. So for flights,
   two visits count as one if their receiver listened for 10 minutes or less between them. That holds at the
   far site, and at the site that was left.
5. What the server has confirmed is never lost, and sending it twice or late changes no answer. Only a
   researcher's corrections depend on their order: of an `IGNORE` and an `UNIGNORE`, the later one holds.
6. Only a receiver can say what it heard, and only researchers can register tags, say what's ignored or
   see the birds.
7. While a fall stands, no time after it counts in `hours` or `least` at or near that site, and the tag's
   going quiet is never a departure there.
8. Reports of later hours that show neither movement nor a flight never take a fall back, or move it
   by more than an hour. Once it's listed, no storm or fence in later hours does either. The exceptions are
   the four that README.md gives under "What can change a listed fall".
9. No stopover has a gap of more than 168 hours between its visits.
10. Nothing counts as a flight if the bird would have had to fly impossibly fast to get there, or to
    get back from its arrival.
11. Each stopover in a window counts in exactly one line of `STAYS`, and each of those lines counts
    exactly once in `SEASON`.
12. An end that nobody saw is never taken as known. Whatever each stopped bird's stay was, from its
    `least` to its `most`, their median is from `median_least` to `median_most`.
13. An ignored detection is never part of a visit, and once `UNIGNORE` has taken back all that was ignored,
    every answer is as if nothing ever had been.
14. A fence that's heard alone, before or after a bird, adds no hours to its stay, beyond the limits that
    README.md gives.
15. No heading depends on the receivers' names.

## Other rules
**Pulses and visits**
- Detections of one code within 20 ms at one receiver are one pulse, and the strongest stands for it.
  Chains that are only that far apart are in one rhythm, and make one visit.
- A chain may miss 9 pulses in a row, whether they were unheard or ignored. It may miss as many every time,
  as with a receiver that scans its antennas. A gap may be off by 5 ms, plus 1 ms for each missed pulse.
- A pulse that fits several tags goes to the one whose chain is clearly longer and more complete, or
  else to none. Pulses in a storm don't count toward that.
- A chain can't win while another tag could have sent all of it, unless the beats that were heard rule
  that tag out. That takes 12 pulses if the other has half the interval.
- The more other detections of the code there are nearby, the more pulses a chain needs. Above about
  2.6 a second, nothing is believed.

**Fences**
- Chains that fit one tag in several rhythms at once aren't believed. Such a chain keeps each stretch of an
  hour or more in which the others have under half as many pulses.
- A pulse falls on a fence's tick if it's within about 10 ms of when one was due, whatever its signal. The
  fence is recognized by up to 64 of its other ticks on each side, within 10 minutes.
- A chain needs more pulses if, within 10 minutes, pulses in other rhythms that went to no bird keep the
  tag's spacing. So a brief visit beside a fence that fits the tag is only doubtful.

**Headings**
- The next site only gives a heading if it heard the bird within 24 hours. Of two that first heard it at
  the same instant, the nearer is the next.
- Antennas only give a heading if those that heard the last four pulses roughly agree.

**Fallen tags**
- A spell forgives one restless hour for every four still ones. A still hour's levels are each antenna's
  median for the spell's last two days.
- Of two receivers' spells, the first is the one that counts first. A tie goes to the one that began sooner, and
  then by the sites' names and the receivers'.
- Movement is judged by hours of the clock, in UTC. Each of the three may be a different receiver's,
  and they may come at any time after the fall, even within its 48 hours.
- A spell that's a new fall begins after the movement has stopped, or the flight has arrived.
- A tag has one fall at a time. If a site 40 km or more away also hears it lie still, with no flight
  between, that site lists an ordinary stopover.

**The season's report**
- Times are exact until they're printed, so a bird whose `most` prints as 1.00 may have `passed`.
- A fall nearby doesn't change the `most` of a stopover that's `gone`, or the `why` of one that's `open`.

**Ignored time**
- It still counts as reported. So it doesn't change which receivers a departure waits for, whether a
  stopover is `waiting`, or when a spell has had its two hours to settle.
- A silent day includes its last instant, so ignoring from exactly 24 hours after a last pulse breaks it.

**Records and connections**
- Amending a receiver's site moves its whole history. One that's really moved needs a new name.
- There's room for 100,000 each of tags, sites and receivers. An interval is from 1 s to 10 minutes.
- A line may end in CR LF. One of over 1,024 bytes closes its connection, and so do 15 minutes of silence.
