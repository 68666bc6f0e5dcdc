# Notes

## Open questions
- SPEC.md gives no numbers. The thresholds for a chain, a visit, a departure and a fallen tag are
  this program's choices, and haven't been tried on field recordings. Do they suit the station's
  tags and receivers?
- Can the receivers say when they were listening? Silence means nothing without that, so the
  protocol makes them.
- Do any receivers switch off every day? Only an unbroken 24 hours counts as silence, so at such a
  site a stopover stays open until the bird is heard far away. Adding up shorter spells would lose a
  bird that's only in range while the receiver is off.

## Rules that must always hold
1. A lone detection never establishes a visit.
2. No detection belongs to two birds.
3. A tag is never seen before it was fitted.
4. A receiver going offline is never taken as a bird leaving.
5. What the server has confirmed is never lost, and sending it twice or late changes no answer.
6. Only a receiver can say what it heard, and only researchers can register tags or see the birds.

## Other rules
**Pulses and visits**
- Detections of one code within 20 ms at one receiver are one pulse, and the strongest stands for it.
- A chain may miss 9 pulses in a row. A gap may be off by 5 ms, plus 1 ms for each missed pulse.
- A pulse that fits several tags goes to the one whose chain is clearly longer and more complete, or
  else to none. So two live tags with the same code and interval usually get no visits.
- The more other detections of the code there are nearby, the more pulses a chain needs. Above about
  2.6 a second, nothing is believed.
- Chains that fit one tag in several rhythms at once, as an electric fence's do, aren't believed.
- A pause of over 10 minutes starts a new visit.

**Stopovers**
- A departure waits for every receiver of the site that had reported by the bird's last pulse, even
  one that never heard it. A retired one is waited for only by birds that came before it stopped.
- A chain that fits the tag but was given to no bird starts the 24 hours again, unless it's within 10
  minutes of the last pulse. So at a very noisy site, stopovers stay open.
- Silence after a tag expires isn't a departure.
- Being heard elsewhere isn't a departure if it would take over 200 km/h, after allowing 40 km for
  the receivers' range.
- The next site gives a heading if it heard the bird within 24 hours. Antennas give one if the last
  four pulses are 6 dB below the peak of the last 10 minutes, and roughly agree.
- A tag has fallen if its stay ends with 48 still hours at one receiver, and it doesn't then turn up
  far away. In a still hour, a third of its pulses and 80% of those heard are within 4 dB of their
  antenna's usual level. Outages are skipped, and up to two restless hours in a row are forgiven if
  they're rare. The time of the fall is good to about an hour, and a dead bird looks the same.

**Records and connections**
- Amending a receiver's site moves its whole history. One that's really moved needs a new name.
- Nothing is ever deleted, and a report can't be withdrawn.
- A report may end up to a minute ahead of the server's clock.
- There's room for 100,000 each of tags, sites and receivers. An interval is from 1 s to 10 minutes.
- A line is at most 1,024 bytes, and a connection that's silent for 15 minutes is closed.
