# Reviews
The bugs in both of the reviews below have since been mended. README.md gives the limits that remain.

## 2027-01-09, at 3f587d6
All of this was seen on the built server. The sites, the tag `a`, "heard" and "ticks" are as in the cases of
the ticket on `IGNORE`: dune is at cape, marsh is at bay, and times are hours from 2026-09-01T00:00:00Z.
Receivers listened from 0 to 400, unless a case says otherwise.

### Bugs, worst first

**1. An outage or an `IGNORE` can turn a bird that stayed into one that left.**
- Input: dune hears `a` from 0 to 10 and from 20 to 30. Its code ticks at marsh from 5 to 30. Marsh is
  off from 11 to 11:15.
- Right answer: one stopover at cape, with `hours=30.00`, which is what the program gives if marsh
  stays on. SPEC.md and rule 4 say that going offline, or being ignored, is never taken as a bird leaving.
  README.md says that a far visit which begins before the last pulse here is no flight.
- It gave two stopovers of 10 hours, and the first has `offline=0.00 ending=left heading=S bearing=199 to=bay`.
  Cape's medians in `SEASON` fall from 30.00 to 20.00. `IGNORE marsh 11 11:15` in place of the outage gives the
  same stopovers.
- A power cut is enough, without any pause by the bird. Have dune hear it from 0 to 30, with the same ticks.
  Both receivers go off at 10, and marsh is back at 11 and dune at 12. Cape then has two stopovers, and the
  first is `gone by=` hour 11, with `heading=S`.
- Each case needs a false signal at the far site, which README.md warns of. But that signal was there
  before the last pulse, and ends nothing until a receiver goes off.

**2. Two receivers at one site can give a heading that's opposite to the stronger signal, by name alone.**
- Input: cape also has `post`. Both hear the same 60 pulses of `a`, 10 s apart and ending at 10. Post's
  antenna is 180, with -55 and then -80 for the last four. Dune's is 0, with -85 and then -100.
- Right answer: `heading=S`, or no heading. NOTES.md asks that the last four pulses "roughly agree", and
  these point opposite ways, with south 20 dB stronger. No answer should rest on the receivers' names.
- It gave `ending=left heading=N bearing=0`. With the two receivers' reports swapped, it gave `heading=S`.
  After that swap, putting the weaker receiver's clock 1 ms ahead gives `heading=N` again.
- It also gave `heading=N` when post heard a steady -55 to the very last pulse, though the rule asks for
  a fade of 6 dB.

**3. With many live tags on one code, a question takes over a minute, and can end in `ERR down`.**
- Input: tag k, from 0 to 199, has code 1 and an interval of 4,700 + 100k ms, and is on its bird from 0 to
  4,000. Dune listens from 0 to 2,700, and hears 70% of its pulses for 24 hours from hour 12k. That's a million
  detections, with no noise and two birds at a time. Ask `SEASON` as soon as the reports are in.
- Right answer: `stopped=200` with medians of 24.00, in seconds. Codes are reused, nothing limits the tags on
  one, and README.md gives about 2.5 s for a million detections of a code.
- It gave `ERR down try again later` after 93 s and closed the connection, in two runs of two. The log says
  "saved rows weren't read in time". Asking again gave the right answer, after 91 s and with 570 MB.
- For about a million detections, 1 tag took 1.5 s, 10 took 4 s, 25 took 8 s, 50 took 16 s and 100 took 34 s.
- 50 birds on a code, each staying ten days (4.4 million detections), also gave `ERR down` at first. After
  that, `STOPOVERS` for just one of them took 61 s.

### For the owner to decide
Each of these follows the rules as they're written, and can still mislead a researcher.

1. **One report from a clock that hasn't been set spoils a site's earlier results.** `a` is heard from 0 to
   0:30, and has `passed`. A new receiver at cape reports from 900 on, which changes nothing. If it also
   reports one minute of 1970, leaving out the jump as README.md asks, it counts as offline ever since. `a`
   then has `stopped`, with `most=900.00`. Neither ignoring that minute nor retiring the receiver undoes it.
   Should such a report be refused, or be possible to withdraw? README.md doesn't warn of this.
2. **Ignoring a pump changes the results of birds that it never touched** (the open question in NOTES.md).
   `a` is heard from 0 to 0:30, and another code ticks from 20 to 22. `IGNORE dune 20 22:06` takes `a` from
   `passed` to `stopped`, with `most=22.10`. Ignoring one minute of each day as well gives `most=unknown`.
   Should `IGNORE` be able to name a code?
3. **Ignoring the daytime makes a live bird look fallen.** One that roosts for 12 hours and moves for 12, for six
   days, goes from `hours=143.99 ending=left` to `hours=0.00 ending=fallen`.
4. **A tag that outlives its `expires` can pass for another bird,** even with a different interval. An expired
   10 s tag gave a live 5 s tag with its code a 10-hour stopover, with nothing to mark it.
5. **Two live tags with the same code and interval** are accepted without a warning, and a bird that was
   heard for 10 hours is reported as `stopovers=0`.
6. **A dropped tag's time can count as the bird's.** With a quarter of its pulses heard, as by a receiver that
   scans four antennas, a 10-hour stay reads `hours=300.00 ending=left`. Three hours of gale make it 103 hours.
   The other way, a roost just before the drop cuts a stay of 49.5 hours to 36.
7. **`least` isn't always a lower bound.** With a receiver that's off for six minutes a day, two one-hour
   visits six days apart give `least=151.00`.
8. **A receiver that dies during a stay leaves it at `most=unknown`,** even once it's retired, and although the
   one that heard the bird listens for 16 days more.
9. **Many ignored spans are slow.** With 50,000 tags heard, 10,000 spans took `FALLEN` from 1 s to 100 s.

### What else was tried, and held
- 751 tags in groups of two to four on a code, with related intervals, missed pulses, drift and noise. No absent
  bird had a stopover, and each real one had just its own. Seven were `gone` where the truth was `left`.
- `SEASON` over 1,500 codes and 90 million detections took 44 s. Reports were confirmed meanwhile, and three
  researchers could ask at once. With no detections, 5,000 codes and 5,000 receivers took 50 s.
- A kill while four researchers and a receiver were writing lost nothing that had its `OK`. A second server
  was refused the same data folder.
- Strangers, swapped roles, lines that are cut short, too long or not UTF-8, huge numbers, NaN, the years 0 and
  9999, a leap second and spans of under a millisecond.
- Taking back 20,000 ignored spans at once, after a restart, and one report that joins 130,000 spans.
- A 1 s fence for 16 days made no visit. `IGNORE` mends the false departure from a report that spans a clock's jump.
- One try each at rule 8's exceptions for a hidden return and for a slow tag didn't undo the fall.

Damaged data files and a full disk weren't tried.

## 2027-01-09, a second look, at 4cba5d3
All of this was seen on the built server, with the same sites, tag and hours. The code is as it was above,
so those three bugs weren't tried again.

### Bugs, worst first

**1. A fence can take back a fall that's already listed.**
- Input: dune hears `a` from 0 to 10, and then at a steady -80 every 10 s up to 140. With reports up to 100,
  `FALLEN` lists it, with `since=2026-09-01T10:00:10.000Z`. The later reports also have a fence on its code,
  from 100 to 104. It ticks on each whole second, on antenna 90, at -55, -65 and -75 in turn.
- Right answer: the fall stands, with `hours=10.00`, as it does if the fence ticks 50 ms later. Rule 8 says
  that no fence in later hours takes back a listed fall, and none of its three exceptions fits.
- `FALLEN` gave `OK 0`, and the stopover became `hours=140.00 ending=left`. `SEASON` went from
  `median_least=10.00 median_most=unknown` to 140.00 for both.
- It takes a fence whose ticks meet some of the tag's beats. With the fence's timing drawn at random, 10
  trials of 300 turned a 10-hour stay into 204 hours. Seven of those had a fence at one steady level, and five
  had a 9.7 s tag.

**2. A fence's hours can count as the bird's stay, and lose its flight.**
- Input: `a` has README.md's interval of 9,700 ms. Dune hears it every 9.7 s from 0 to 240, and marsh from 243
  to 245. From 240 to 252, dune hears a fence on its code, on each whole second, at -90.
- Right answer: at cape, `hours=240.00 ending=gone by=` hour 243, with `heading=S bearing=199 to=bay`. That's
  what it gives if the fence ticks 50 ms later. NOTES.md says that a fence's chains aren't believed, and
  this fence makes no visit by itself. It isn't faint, or in two rhythms, like those that README.md warns of.
  (The whole 252 hours do meet NOTES.md's words on an uncrowded stretch, but the last 12 are all fence.)
- It gave `hours=251.98 ending=left` and no heading, so the bird is at cape throughout its visit to bay,
  120 km away. `STAYS` has `least=251.98 most=251.98`, with nothing to show a doubt.
- It's common. With a 1 s fence at a random timing that began half an hour before the bird left, 5 stays
  of 25 gained 11.5 hours. So did 15 of 40 when the fence ended half an hour after the bird came. With 70% of
  the bird's pulses heard, and 2 ms of jitter, 23 three-day stays of 100 gained an hour or two.

**3. `SEASON` can end in `ERR down` on a large season with just one tag to a code.**
- Input: 1,000 tags, each with its own code and an interval of 5 s, are all heard from 0 to 240. That's
  173 million detections. Restart the server, and ask `SEASON` while dune reports 200 HITs each minute.
- Right answer: `stopped=1000`, with medians of 240.00. README.md only warns of `ERR down` for 10,000
  ignored spans.
- It gave `ERR down try again later` after 71 s. So did the first question after two more restarts, with a
  report every 10 s, and once the second did too. The other seven gave the right answer, in 150 to 172 s.
  The log's words are those of bug 3 above, so this may be that bug, without the shared code.

### For the owner to decide
1. **A signal that never fades often gives a heading.** Of 200 birds that were heard on one antenna at a level
   that only scattered, with a standard deviation of 4 dB, 102 got a heading. At 6 dB, 131 did. Each is just
   the way that the antenna points, and counts in `headings`. Should it take more than four pulses under a peak?
2. **A slow tag on the ground seems to move by chance.** Tags fell at hour 10 and lay for 60 days, with a
   scatter of 3 dB. Each of five 10 s tags had `hours` of 10. All twenty that sent every 5 minutes had over
   1,100, and so did one of twenty that sent each minute. README.md's limits for slow tags are only about noise.
3. **Times in whole seconds let random noise make visits.** A month of it, once in 100 s, gave an absent 10 s
   tag six visits, and none when it was timed to a tenth of a second or better. Such times are accepted, and
   README.md doesn't say how exact a receiver's have to be.
4. **A question that runs out of memory gets no reply.** With 4 million detections of a code and
   `STET_MEMORY=1G`, the connection is reset without an `ERR`. With 2G, that happened to two of four researchers
   who asked at once. The server carries on.
5. **A slow tag makes a fast one on its code costly.** A million pulses of a 1 s tag took 1.3 s, and 21 s
   once a 10-minute tag that was never heard shared the code.

### What else was tried, and held
- The data files cut short, emptied, removed or with a bit flipped, after a clean stop and after a kill. The
  server refused to start, answered `ERR down` or gave the same answers as before, and never a wrong one.
- Writes that fail, by a limit on the size of files. They got `ERR down` until it was lifted, and nothing
  that had its `OK` was lost. A disk that's really full wasn't tried.
- The data folder moved, replaced or removed while in use, which stops writes, and one reached through a link.
- Over 2,000 fences, on codes with two or three tags and no bird. Just one made a visit, and only a fifth
  of its ticks were heard. Nor did 36,000 bursts of noise make any.
- Amending a tag's code and restarting, time zones, CRLF, a client that closes its side before the answer,
  a bad line amid 9,000 reports sent at once, and stopping the server during a question.
