# Real Birds in Radio Noise

This is a TCP server that tells a bird banding station how long its birds stayed.

The station fits birds with tiny radio tags, each of which repeats a code at a fixed interval. Codes are
reused, and electrical noise imitates them. Receivers send the server all that they detect, and it picks out
the birds by each tag's code and pulse spacing. Researchers then ask it for credible visits, stopover lengths,
likely departure directions, tags that seem to have fallen off, and a report on the whole season.

[A first season](#a-first-season) shows the main job, and [The protocol](#the-protocol) lists the commands.
The next sections each give a subject's ordinary case and then its limits: [Visits](#visits),
[Fences](#fences), [Stopovers](#stopovers), [Flights](#flights), [Headings](#headings),
[Fallen tags](#fallen-tags), [The season's report](#the-seasons-report),
[Ignoring a receiver](#ignoring-a-receiver) and [Speed and memory](#speed-and-memory). The last says
[what's proved and what's only tested](#whats-proved-and-whats-only-tested).

## A first season
Build the server and start it. It keeps running, and saves its data in the folder `data`.

    stet build
    RESEARCHERS=ann:a-long-secret-for-ann RECEIVERS=dune:a-long-secret-for-dune \
      tmp/main --listen 127.0.0.1:7000 --data data

Each variable is a comma-separated list of `name:token`, and a researcher can't share a token with a receiver.
In real use, choose random tokens of 16 bytes or more. There is no TLS, so receivers elsewhere should connect
through a tunnel.

A researcher registers a site, its receiver, and a Swainson's thrush whose tag sends code 42 every 9.7 s. Run
`nc 127.0.0.1 7000` in a second terminal, and paste these lines. Each gets the reply `OK`.

    LOGIN researcher a-long-secret-for-ann
    SITE cape 38.93 -74.96
    RECEIVER dune cape
    TAG thrush-1 SWTH 42 9700 2026-09-01T12:00:00Z 2026-12-01T00:00:00Z

The receiver reports two days of listening. It heard the bird in the morning and again late at night, when it
missed one pulse and the signal faded to the south. The last detection is just noise. Paste this into
`nc 127.0.0.1 7000` in a third terminal. The first line and the last each get `OK`.

    LOGIN receiver a-long-secret-for-dune
    HIT 2026-09-02T06:10:00.000Z 42 -75 90
    HIT 2026-09-02T06:10:09.700Z 42 -70 90
    HIT 2026-09-02T06:10:19.401Z 42 -78 90
    HIT 2026-09-02T06:10:29.100Z 42 -73 90
    HIT 2026-09-02T23:10:00.000Z 42 -71 180
    HIT 2026-09-02T23:10:09.701Z 42 -80 180
    HIT 2026-09-02T23:10:29.099Z 42 -86 180
    HIT 2026-09-02T23:10:38.800Z 42 -91 180
    HIT 2026-09-02T23:10:48.502Z 42 -97 180
    HIT 2026-09-03T04:00:00.000Z 42 -99 90
    LISTENED 2026-09-02T00:00:00Z 2026-09-04T00:00:00Z

Back in the second terminal, the researcher asks about the bird, and then about all of September:

    STOPOVERS thrush-1
    SEASON 2026-09-01T00:00:00Z 2026-10-01T00:00:00Z

The replies say that the thrush stayed for 17 hours and left to the south, and that it was the only one of its
species to stop at the cape:

    OK 1
    thrush-1 site=cape first=2026-09-02T06:10:00.000Z last=2026-09-02T23:10:48.502Z hours=17.01 visits=2 offline=0.00 ending=left heading=S bearing=180
    OK 1
    SWTH site=cape passed=0 stopped=1 unknown=0 median_least=17.01 median_most=17.01 headings=S:1

## The protocol
A request is one line of words, and the first is `LOGIN researcher|receiver TOKEN`. A reply is `OK`,
`ERR word explanation`, or `OK n` and then n lines. Times are RFC 3339. A write is on disk before its
`OK`, and is safe to send again if no reply came. Nothing is ever deleted.

### A researcher's commands
| A researcher sends | Meaning |
|-|-|
| `SITE name latitude longitude` | Registers a place. |
| `RECEIVER name site [retired]` | Registers a receiver, by the name on its token. |
| `TAG name species code milliseconds fitted expires` | Registers a tag. It expires when its battery should, or when it's taken off. |
| `AMEND` and one of those three | Corrects a record, and every answer that rests on it. |
| `SITES`, `RECEIVERS`, `TAGS` | Lists the records. |
| `COVERAGE receiver` | Lists when it reported listening, including any time that's ignored. |
| `VISITS tag` | Lists the tag's [visits](#visits). |
| `STOPOVERS tag` | Lists the tag's [stopovers](#stopovers). |
| `FALLEN` | Lists the tags that seem to have [fallen off](#fallen-tags). |
| `STAYS from to` | Says [how long each bird stayed](#the-seasons-report) at each site. |
| `SEASON from to` | Sums up those stays by species and site. |
| `IGNORE receiver from to` | [Sets aside](#ignoring-a-receiver) what it heard then. |
| `UNIGNORE receiver from to` | Takes that time out of what's ignored. |
| `IGNORED receiver` | Lists its ignored spans, in order of time. |

### A receiver's reports
| A receiver sends | Meaning |
|-|-|
| `HIT time code dBm antenna` | Gives a detection. `antenna` is the bearing that it points on, or `-`. There's no reply. |
| `LISTENED from to` | Says "I listened all that time, and the HITs since my last LISTENED are all that I heard." This saves them. |

A report is up to 5,000 HITs and their LISTENED. Send one every minute or so, even with no HITs, and
start each at the last one's end: **any gap counts as an outage.** Reports may come late, overlap or
repeat. One may span any length of time, and may end up to a minute ahead of the server's clock. An error
closes a receiver's connection, and it should send again each whole report that got no `OK`.

### Limits of a receiver's clock
A report can't be withdrawn, so a receiver's clock has to be right.
- **Set the clock before the first report.** One report from a new receiver whose clock hasn't been set (1970)
  spoils its site's earlier stays for good, since the receiver counts as offline from then on.
- **Leave a jump of the clock out of the reports.** End one report at the time before the jump, and start the
  next at the time after it. A report that spans the jump vouches for all of it, so an outage there would look
  like silence, and could pass for a departure.
- **Give fractions of a second.** Times in whole seconds let random noise make visits. In trials, tenths of a
  second didn't.

## Visits
A **chain** is four or more pulses of a tag's code that are spaced as the tag sends them, allowing for missed
ones. A **visit** is a spell in which one receiver kept hearing the tag's chains, and a pause of over 10 minutes
starts a new one. `VISITS` gives each visit's first and last pulse, its number of pulses and its peak signal.

A chain isn't believed if noise, a fence or another tag with the code could have made it. If it fits the tag but
is given to no bird, its pulses are **doubtful**. They make no visit, but they aren't silence either.

### Limits of visits
- Give tags that share a code unrelated intervals. A very faint bird can make a rare visit for a tag whose
  interval is a large multiple of its own.
- Two tags with the same code and interval are accepted, but get no visits while both are on birds.
- A tag that outlives its `expires` can pass for another bird with its code. So can one that's switched on before
  it's fitted.
- A machine that ticks just once in every few of a tag's beats can pass for the bird. A pump that ticks once a
  minute looks like a 10 s tag, and has to be [ignored](#ignoring-a-receiver).

## Fences
An electric fence, or any machine that ticks steadily, can imitate a code and fit a tag's spacing. The server
recognizes it by its ticks between the tag's beats, and it makes no visit. **A pulse that falls on a fence's tick
is doubtful,** however long the tag was clearly heard before or after. It counts neither as the bird's stay nor
as movement.

### Limits with fences
- If all of a tag's beats fall on the ticks, it's hidden while the fence is on, and for a minute or a few
  on each side. That can shorten a stay, or break a still spell that isn't yet a fall.
- A fence with the tag's own interval, or a multiple of it, has no ticks between the beats. So it can still add
  its hours to a stay, or take back a fall.
- So can a fence that's faint. In trials without noise, none added more than 90 s if 30% of its ticks were
  heard, and some added hours if 20% were. Noise makes that worse, above all if a fence fits the tag in only
  two rhythms. With a stray detection every 2 s, such a fence added hours though all its ticks were heard.
- A fence that's barely heard, or fits the tag in only two rhythms, now and then makes a visit by itself.
- A lone tick that isn't recognized can add up to ten of the tag's intervals, as any stray detection can.

## Stopovers
A **stopover** joins a bird's visits to one site, until something shows that it went away. Its `hours` run from
its `first` pulse to its `last`, or to a fall. `offline` is the most hours that a receiver missed from `first` to
`last`, when the bird could have been away unnoticed.

A departure takes a [flight](#flights) or a **silent day**, before the tag expires. A silent day is 24 hours in
which the site's receivers listened without a break and didn't hear the bird. A doubtful pulse starts the day
again, unless it's within 10 minutes of the bird's last pulse.

A departure waits for every receiver of the site that had reported by the bird's last pulse, even one that never
heard it. A retired one is waited for only by stopovers that began before it stopped.

| A stopover's `ending` | Meaning |
|-|-|
| `left` | From its last pulse, the site's receivers listened without a break for 24 hours, or until a flight arrived. |
| `gone by=TIME` | It went at some time up to then. An outage or doubtful pulses hide when. |
| `fallen since=TIME` | The tag fell then, here or under 40 km away. `hours` stops at that time. |
| `open` | Nothing shows that it has gone. |

A visit that begins over 168 hours after the last pulse at its site begins a new stopover. That isn't
a departure, so unless something else shows one or a fall, the earlier stopover stays `open` and has
no heading.

### Limits of stopovers
- A dead or retired receiver that's waited for holds a stopover open, even if another hears nothing for weeks.
- Shorter silences aren't added up. At a site that's very noisy, or whose receiver switches off every day, a
  stopover stays open until the bird is heard far away.
- A bird that stays through an outage of over a week gets two stopovers, and the outage is in neither.
- A bird that's away for up to a week unnoticed gets one stopover, whose `hours` count the gap, and there may be
  several such gaps. `offline` shows those that an outage hid, but not those that doubtful pulses did.

## Flights
A visit to a site 40 km or more away is a **flight** if the bird had time to get there from its last
pulse here, and to get back from that visit's first pulse to its next visit here, if it has one. Each
way is at up to 200 km/h, after allowing 40 km for the receivers' range. Any other far visit is listed
at its own site, but ends no stopover here, gives it no heading and takes back no fall.

For flights, **two visits at one receiver count as one if it listened for 10 minutes or less between
them.** Ignored time isn't listening. So a far signal that runs on across an outage isn't a new arrival,
and a bird whose own signal does so here hasn't flown meanwhile. `VISITS` and `visits=` still count both.

### Limits of flights
- Another tag with the same code and interval still makes a flight if the pause here leaves time for
  both ways. The far visit's length isn't counted, so it may even last past the return.
- Only a visit at the very site that was left is a return. One at a site nearby isn't, and nor are
  pulses that an outage, a storm or a fence hid.
- A flight counts until the return is reported, so a departure can be withdrawn, and a fall come back.
- A far visit that begins before the last pulse here is no flight, however long it lasts.
- **Counting two visits as one can hide a real flight.** It hides that of a bird which reaches a far site during
  an outage there, if a false signal was heard just before it. It also hides that of a bird which is away and
  back within an outage here.
- A false signal can still be a new arrival if it began during that receiver's outage, even if another
  receiver heard it sooner. So can one that's unheard for over 10 minutes of listening, as a tag slower than
  5 minutes may be around an outage, or that a storm or a fence hides for that long.

## Headings
A stopover's `heading` is the way that the bird probably set off. One with `to=` points at the site that a flight
reached. One without it is where the antennas pointed as the signal faded, and is only given for a bird that
`left`.

Of the receivers that heard the bird within half a second of the stopover's last pulse, the one whose own last
pulse is strongest decides, even if it gives no heading. A tie gives none, unless they give the same bearing.

The signal has **faded** if that receiver's last four pulses are all below the peak of its last 10 minutes by four
times the signal's scatter. It takes at least 6 dB, and 20 dB is always enough. The scatter is the median
distance of a pulse from the mean of the two beside it.

### Limits of headings
- No rule can always tell a fade from scatter. With a standard deviation of 2 to 6 dB, about 3 in 100 birds
  that never faded still get a heading, which is just where the antenna points. At 8 dB it's 9 in 100, and
  at 10 dB it's 20.
- A real fade gives no heading if it's under about three standard deviations.
- A bird that just drops into cover can look like one that flew off.

## Fallen tags
A bird's signal swings as it moves, but a tag on the ground is heard at one level. `FALLEN` lists the tags that
seem to have fallen off, with where and since when, and when that site last heard them.

A tag has fallen from the start of its first **still spell**, which is 48 still hours at one receiver, wherever
in its history that comes. In a still hour, a third of the tag's pulses and 80% of those heard are within 4 dB of
their antenna's level. A spell skips an outage of any length, and forgives up to two restless hours in a row.

A spell counts once its receiver has reported to two hours after the end of the hour of the clock in which it
ends, so that noise which begins later can't discredit it. Only two things take a fall back, and a later spell can
then be a new one:
- **A flight** from the site of the fall takes it back, though one from a site nearby doesn't.
- **Movement** takes it back too. That's three hours in a row, in each of which a receiver under 40 km away hears
  at least a third of the tag's pulses, and under 80% of those are within 4 dB of their antenna's median for that
  same hour. Silence, a few faint pulses or a new steady level is never movement.

A fall holds at its site and at every site under 40 km from it. There, a stopover that runs up to or
past the fall ends as `fallen`, with no heading, and one that would begin after it isn't listed.
`VISITS` still shows all that was heard.

### Limits of finding a fall
- Weather or tides that keep breaking the 48 hours delay a fall, or hide it. So does a tag that lies
  where under a third of its pulses are heard, or whose battery dies within two days. Its time on the
  ground then counts as the bird's, and its going quiet as a departure.
- Anything that makes the signal swing within each of three hours of the clock looks like movement,
  such as surf or a gale, even if it lasts just part of the first and the last. The days on the
  ground before it then count as the bird's.
- **A slow tag on the ground can seem to move by chance.** With 3 dB of scatter over 60 days, a 10-hour stay read
  over 90 hours for none of 5 tags at 10 s, 4 of 20 at 1 minute, 12 of 20 at 2 minutes and all 20 at 5 minutes.
- A dead bird looks like a fallen tag. So does a live one that keeps still for 48 hours of listening,
  until it's heard moving or far away. If it slips off sooner than that, it stays listed.
- **A receiver that listens for only part of each day can make a roosting bird look fallen,** since a
  spell skips the hours that it's off. Five nights on one perch are enough. One that listens for under
  half of each hour finds no falls.
- `since` is when the still spell began, to about an hour, and the tag may have dropped later. A spell takes in a
  roost that ended shortly before the drop, if the signal was the same. A bird that roosts from hour 36 to 48,
  moves for an hour and a half and then drops its tag gets `since` hour 36, and a stay that's 13.5 hours too short.
- A fall is listed two to three hours after its spell is complete, and until then the time on the
  ground counts as the bird's. A fence or a storm in those hours can delay the fall, or hide it.
- If the receiver stops in those hours, the spell waits until it reports again, which may be never. If
  another receiver's spell counts meanwhile, that one is the fall, even if it began days later.

### What can change a listed fall
A fall rests on the tag's visits. So a late report of earlier hours can change it, and so can an `AMEND`, or a
tag with the same code that wins its pulses. Reports of later hours can do so in four ways, without any real
movement or flight:
1. A storm or a fence can hide the return that ruled out a flight, or cut a far visit in two. A far visit then
   counts as a flight, and takes the fall back.
2. A fence that [isn't recognized](#limits-with-fences) can pass for movement.
3. Dense noise can discredit hours of the chain of a tag that sends every 30 s or slower. In trials, 20 detections
   a second undid listed falls of tags that send every 5 or 10 minutes, and hours of bursts at 60 a second undid
   that of a 30 s tag. Neither undid a 10 s tag's.
4. Days of clear signal can win back hours that a fence had hidden, which may move `since` earlier.

## The season's report
A **stay** is all of a bird's stopovers at one site. `STAYS from to` takes the stopovers whose `first` is at or
after `from` and before `to`. Each counts whole, even if it runs past `to`. There's a line for each bird and site,
ordered by tag and then site. Names are ordered by their bytes, so capitals come first.

    STAYS 2026-09-01T00:00:00Z 2026-10-01T00:00:00Z
    OK 4
    a species=SWTH site=bay stopovers=1 first=2026-09-01T23:00:00.000Z last=2026-09-01T23:06:00.000Z least=0.10 most=0.10
    a species=SWTH site=cape stopovers=1 first=2026-09-01T00:00:00.000Z last=2026-09-01T20:00:00.000Z least=20.00 most=20.00 heading=S
    b species=SWTH site=cape stopovers=2 first=2026-09-01T00:00:00.000Z last=2026-09-03T22:00:00.000Z least=40.00 most=unknown why=waiting
    c species=SWTH stopovers=0

- `least` adds up the stopovers' `hours`.
- `most` is the same, except that one that's `gone` counts from its `first` to its `by`. It's `unknown`
  if any is `open` or `fallen`.
- `heading` is the last stopover's, if that one has a heading.
- A tag gets `stopovers=0` if it has no stopover in the window, and was fitted at or after `from` and before `to`.

`why` explains the last stopover that's `open` or `fallen`, by the first of these that fits. Its day is
the 24 hours from its last pulse, and its receivers are those that its departure waits for.

| `why` | Meaning |
|-|-|
| `fallen` | The stopover ends as `fallen`. |
| `expiry` | The tag expires at or before the day's end. |
| `waiting` | None of its receivers has reported as far as the day's end. |
| `outage receivers=NAME,…` | These didn't listen for the whole day. |
| `noise` | Doubtful pulses spoiled the day. |

`SEASON from to` sums up those lines, ordered by species and then site.

    SEASON 2026-09-01T00:00:00Z 2026-10-01T00:00:00Z
    OK 3
    SWTH site=bay passed=1 stopped=0
    SWTH site=cape passed=0 stopped=2 unknown=1 median_least=30.00 median_most=unknown headings=S:1
    SWTH unheard=1

- A bird `passed` if its `most` is under one hour. Any other `stopped`, and the later fields are only
  about those.
- `unknown` counts the birds with `most=unknown`.
- The medians are of `least` and of `most`, and of an even number they're the mean of the middle two.
  `unknown` ranks above every number, and a median that needs it is `unknown`.
- `headings` counts the birds by heading, clockwise from N, as in `S:12,SW:3`.
- `unheard` counts the species' lines with `stopovers=0`.

### Limits of the report
Both questions only know what the receivers heard, so a bird's true stay can be outside its range.
- **Time before the first pulse isn't counted,** even in `most`. That includes any time at the site
  before the bird was tagged.
- **An unnoticed absence may be counted,** even in `least`, since a stopover runs on through any gap of
  up to a week that shows no departure.
- **A bird that's heard at two nearby sites counts at each,** so the sites' figures can't be added up.

## Ignoring a receiver
If you know when a pump or a spare tag fooled a receiver, `IGNORE` sets aside its detections of every
code, at or after `from` and before `to`. They no longer count, as a bird or as noise, in `VISITS`,
`STOPOVERS`, `FALLEN`, `STAYS` or `SEASON`. That includes those that are reported later, and the span may
reach into the future. Nothing is deleted, so `UNIGNORE` can take back any part of it.

    IGNORE dune 2026-09-05T03:00:00Z 2026-09-05T07:00:00Z
    OK
    UNIGNORE dune 2026-09-05T04:00:00Z 2026-09-05T05:00:00Z
    OK
    IGNORED dune
    OK 2
    dune from=2026-09-05T03:00:00.000Z to=2026-09-05T04:00:00.000Z
    dune from=2026-09-05T05:00:00.000Z to=2026-09-05T07:00:00.000Z

Spans that overlap or touch are one. Amending a receiver keeps its spans.

A real bird's pulses are set aside too, so **ignored time counts as an outage,** and never as silence. Ignore no
more than you need to.

### Limits of ignoring
- Ignored time adds to `offline`. In the day after a bird's last pulse it turns `left` into `gone`, or into `open`
  with `why=outage`, even if the receiver never heard that bird.
- Ignoring an hour of each day keeps a site's stopovers open, whatever their codes.
- A receiver that's ignored from some time on holds open its site's stopovers from then on, as a dead one
  does. Once it's retired, it only holds those that began before its reports stopped.
- A still spell skips ignored time, so ignoring the daytime can make a roosting bird look fallen.
- Ignored time can hide the movement or the return that would have ruled out a fall or a flight.

## Speed and memory
Answers are worked out from the saved detections when they're asked for. A million detections of the
tag's code take about 2.5 s and 300 MB. `FALLEN`, `STAYS` and `SEASON` go through every code in turn, however
short the window.

A question has no time limit, and reports are still confirmed meanwhile. It's answered as of when it was asked.

### Limits of large questions
- **More tags on a code take longer.** With 200, a million detections take over a minute. A slow tag also makes a
  fast one on its code costly, even if the slow one is never heard.
- A receiver's ignored spans and outages are gone through again for each tag that its site heard. With 50,000
  such tags, 10,000 spans add about 40 s to `FALLEN`, `STAYS` or `SEASON`.
- A question that runs out of memory gets no reply. Its connection is closed, and the server carries on.
- If a report adds HITs to time that its receiver had already reported, a long question that's under way may count
  them for just the codes that it hasn't reached yet.

## What's proved and what's only tested
A rule that's proved holds for every input, and one that's only tested has held for the inputs that were tried.
`stet prove` checks the proofs, and `stet test --scripts` runs the tests. Each rule below is proved, unless it says
otherwise.

The proofs run from the saved reports to the lists of visits and stopovers, and from a tag's stopovers to
the season's report, for calls that return. They take the store's word for what it saves and reads.
Wherever a rule rests on one of these steps, that step is only tested:
- The server parses a line, gathers a report's HITs, passes a researcher's request to the right change or
  question, and prints the answer.
- It measures the distance between two sites.
- It works out a stopover's `hours` from its first pulse and its last, or its fall.

**Reports**
- A registered receiver's report of up to 5,000 HITs is accepted unless it ends over a minute ahead, or
  has a detection outside its span. Nothing else that's saved affects that.
- The report adds just its span to the receiver's coverage, and just its HITs to the detections. If a code
  and a time repeat, the strongest is kept.
- No change loses any coverage or detection, and a researcher's changes leave both alone.
- A write gets its `OK` only after the store has confirmed it. That it then survives a crash is only
  tested, and so is that detections are read back in order of time.

**Ignoring**
- `IGNORE` and `UNIGNORE` are accepted just if the receiver is registered. Its ignored time is then what
  it was, plus or less that span, and nothing else that's saved changes. No other change affects what's
  ignored.
- An ignored detection is never part of a visit. The detections that are read for a receiver are just
  those that it reported and that aren't ignored. That none is left out when a long question has to read
  newer rows is only tested.
- A receiver never counts as listening for a departure at a time that's ignored.
- That every answer is as before once all is taken back, that an ignored detection isn't noise, and what
  ignored time does to a fall are only tested.

**Who may do what**
- A report is only saved under the name of the receiver's token that signed in on its connection.
- Only a connection with a researcher's token can change the register or what's ignored, or ask a
  question.
- Reading the lists of tokens, and comparing a token with them, are only tested.

**Visits**
- Every visit has at least four pulses that are spaced as its tag sends them, so a lone detection
  never makes one. Its receiver reported each of them with that tag's code.
- No visit begins before its tag was fitted, or ends after it expired.
- No detection is in the visits of two tags.
- Merging echoes only drops a detection for one within 20 ms that's at least as strong.
- If a code has one tag, and all that a receiver ever heard of that code is one run of four or more of
  its pulses, they make one visit.
- Finding a bird in anything else is only tested, be it noise, echoes or a second visit. So are rejecting
  noise and a fence's ticks, which tag wins a pulse, which pulses are doubtful, and that every
  receiver's visits are gathered.

**Stopovers**
- Apart from a fall, each visit is in a stopover. A stopover runs from its visits' first pulse to their
  last, and has no gap of over 168 hours between them. The next at its site begins after it's over,
  and only after a departure or such a gap.
- Unless it's `fallen`, a stopover is `left` or `gone` if, and only if, a silent day or a flight comes
  before the tag's next visit there and before it expires.
  - In a **silent day**, the site's receivers all listened for 24 hours without a break, and heard no
    doubtful pulse more than 10 minutes after the stopover. That leaves out a receiver whose reports begin
    after the stopover, and a retired one whose reports end before it.
  - A **flight** is the start of a visit 40 km or more away, with time to get there, and back for that next
    visit. Each way is at up to 200 km/h beyond those 40 km. It isn't the second of two visits that count as
    one, and doesn't begin between two such visits here.
- It's `left` just if the receivers listened as in a silent day from its last pulse on, for 24 hours or
  until a flight arrived.
- An outage never counts as silence. Adding up the minutes that a receiver listened between two visits is
  only tested, and so is that its visits are gathered in order.
- Antennas only give a heading to a stopover that ends as `left`, and one that ends as `fallen` never has
  a heading. The heading itself, `offline`, and that `gone by=` is the earliest such time are only tested.

**Falls**
- A fall is the start of a still spell that no flight from its site, and no three moving hours nearby,
  came after. The first spell to be known is the fall unless one of those did.
- A fall holds at just the sites under 40 km away. No stopover there counts any time after it in `hours`,
  and each that reaches it ends as `fallen`. Only those that would begin after it are dropped, and none is
  added, repeated or otherwise changed.
- No spell counts before its receiver has reported to 49 hours after it began.
- A spell is found in the plainest case. There, a receiver has only ever heard the tag at exactly one level
  on one antenna, for 48 hours or more. It listened throughout, got a third of the pulses in each hour, and
  reported for three hours more. This rule and the last are proved for dates from 1970 on.
- **Telling a still hour from a moving one is otherwise only tested.** So it isn't proved that a live bird
  is never listed, or that a tag is found once it drops from a bird that was heard moving.
- Also only tested are a new fall after one was taken back, handing the flights and each receiver's pulses
  and position to these rules, the exact hour at which a spell counts, and that later reports, storms and
  fences don't move a fall. The last has [four exceptions](#what-can-change-a-listed-fall).

**The season's report**
- Each of a tag's stopovers that begins in the window counts in just one of its stays, the one at its
  site, and no other stopover counts. `least` and `most` are their sums, and `most` is unknown just if one
  is `open` or `fallen`. The last of those gives the reason.
- A tag gets `stopovers=0` just if it was fitted in the window and has no stopover in it.
- An `open` stopover's reason is the first that fits. An outage names just the receivers that are waited
  for and missed some of the day, and `noise` is only given if there was a doubtful pulse in it.
- Each line counts just once in `SEASON`, under its own species and site, as passed, stopped or unheard.
- If each stopped bird's true stay is from its `least` to its `most`, their true median is from
  `median_least` to `median_most`. A true stay [can be outside that range](#limits-of-the-report).
- `median_most` is `unknown` just if at least half of the stopped birds have `most=unknown`.
- Gathering each tag's stopovers once and in order of time, the order of the lines, the headings and
  taking the mean of the middle two are only tested, against a model that works from `STOPOVERS`.

That a receiver's saved spans, of listening or ignored, are in order and don't touch is checked each time they're
read. That a departure has a receiver to wait for is checked for each stopover.

**The tests**

All of the test data is made up. Most tests run the whole server on a simulated machine, or one module by itself.
Four scripts run the built server:
- test/season.py plays ten noisy days, and compares the answers with the truth.
- test/falls.py plays what can happen to a dropped tag.
- test/largest_report.py asks about 100,000 tags while a receiver reports.
- slow/long_question.py, which is run by hand, asks about 200 tags on one code.
