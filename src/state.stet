// The stored data, and the changes that can be made to it.
import server/saved_state
import server/store
import ./coverage { Coverage, Span, Window }
import ./ignored { Ignored }
import ./names { Name }
import ./pulses { Detection, Pulse, Reception }
import ./refusal { Refusal }
import ./sites { Receiver, Site }
import ./tags { Code, Tag }

const max_records = 100_000  // Of each kind.
const max_clock_error = 1m

pub data TagIndexes { code: store.Index<Code> }

pub TagIndexes is store.Indexes<Name, Tag> {
  fn add_keys(edit self, _name: Name, tag: Tag) { @code.add(tag.code) }
}

pub type State {
  pub readonly tags: store.Table<Name, Tag, store.InMemory, TagIndexes> = store.Table(),
  pub readonly sites: store.Table<Name, Site> = store.Table(),
  pub readonly receivers: store.Table<Name, Receiver> = store.Table(),

  // The end of each span in which a receiver listened, by the receiver and the span's start.
  listening: store.Table<(Name, Moment), Moment, store.OnDisk> = store.Table(),

  // Everything that was detected, by code, receiver and time. Noise is kept too, since a tag may be
  // registered after it was first heard.
  detections: store.Table<(Code, Name, Moment), Reception, store.OnDisk> = store.Table(),

  // The end of each window that's ignored, by the receiver and the window's start.
  ignoring: store.Table<(Name, Moment), Moment> = store.Table(),
}

pub State is store.Tables

// The state at one moment, so that the parts of an answer agree while reports keep coming in.
pub type Snapshot = Frozen<State>

pub const database = saved_state.Database<State>.new()

pub State is saved_state.Stored {
  fn rules(before: State, after: State, edit _tx: saved_state.Tx) {
    // No change loses anything that a receiver has reported.
    proved require after.keeps_reports_of(before)
  }
}

// ## The register

// Each kind of record has its own names.
pub type Record = tag(Tag) | site(Site) | receiver(Receiver)

spec fn State.has_same_reports(self, other: State) -> Bool {
  identical(@listening, other.listening) and identical(@detections, other.detections)
}

// Registering the same details again is allowed, so that a client can retry.
pub fn State.register(edit self, name: Name, record: Record) {
  claim @has_same_reports(old self) and identical(@ignoring, old @ignoring)

  match @record_it_would_replace(name, record) {
    some(known) => if known != record { fail Refusal.exists }
    none => @put(name, record)
  }
}

// Corrects a record. Answers are worked out when they're asked for, so this applies to the past
// too.
pub fn State.amend(edit self, name: Name, record: Record) {
  claim @has_same_reports(old self) and identical(@ignoring, old @ignoring)

  if @record_it_would_replace(name, record) is none { fail Refusal.missing }
  @put(name, record)
}

fn State.record_it_would_replace(self, name: Name, record: Record) -> Record? {
  match record {
    :tag(_) => @tags.get(name).map(tag => Record.tag(tag))
    :site(_) => @sites.get(name).map(site => Record.site(site))
    :receiver(_) => @receivers.get(name).map(receiver => Record.receiver(receiver))
  }
}

// If this fails, the change that it's in is discarded.
fn State.put(edit self, name: Name, record: Record) {
  match record {
    :tag(tag) => @tags.put(name, tag)
    :site(site) => @sites.put(name, site)
    :receiver(receiver) => {
      if not @sites.has(receiver.site) { fail Refusal.site }
      @receivers.put(name, receiver)
    }
  }

  if [@tags.size(), @sites.size(), @receivers.size()].any(size => size > max_records) {
    fail Refusal.full
  }
}

pub fn State.tags_with(self, code: Code) -> List<(Name, Tag)> {
  @tags.all_with_key(it => it.code, code).to_list()
}

pub fn State.position_of(self, site: Name) -> Site {
  claim @sites.row(site) is some(position) and identical(position, result)

  @sites.get(site) else panic("a receiver's site is registered")
}

// ## What receivers report

// A receiver listened throughout `span`, and this is all that it heard. The two are saved together,
// or else a detection that's still on its way would look like silence.
pub data Report { span: Span, detections: List<Detection> }

pub spec fn State.was_listening(self, receiver: Name, at: Moment) -> Bool {
  any from: Moment {
    @listening.row((receiver, from)) is some(to) and from <= at <= to
  }
}

pub spec fn State.heard(self, code: Code, receiver: Name, at: Moment) -> Reception? {
  @detections.row((code, receiver, at))
}

spec fn is_at_least(saved: Reception?, heard: Reception) -> Bool {
  saved is some(kept)
    and kept.signal >= heard.signal
    and (kept.signal > heard.signal or (kept.antenna else -1) >= (heard.antenna else -1))
}

// Whether no time of listening has been lost, and no detection except to a stronger one.
spec fn State.keeps_reports_of(self, before: State) -> Bool {
  (every receiver: Name {
    every at: Moment {
      @was_listening(receiver, at) or not before.was_listening(receiver, at)
    }
  })
    and every key: (Code, Name, Moment) {
      if before.detections.row(key) is some(known) { is_at_least(@detections.row(key), known) }
    }
}

// Whether the times of listening are just those of `before`, and `span` at `receiver`.
spec fn State.adds_listening_to(self, before: State, receiver: Name, span: Span) -> Bool {
  every name: Name {
    every at: Moment {
      @was_listening(name, at)
        == (before.was_listening(name, at) or (name == receiver and span.from <= at <= span.to))
    }
  }
}

// Whether the detections are just those of `before`, and `added` at `receiver`. Of several with one
// code and time, it has the strongest.
spec fn State.adds_detections_to(self, before: State, receiver: Name, added: [Detection]) -> Bool {
  (every each in added {
    is_at_least(@heard(each.code, receiver, each.at), each.reception)
  })
    and every key: (Code, Name, Moment) {
      (was, now) = (before.detections.row(key), @detections.row(key))
      (if was is some(known) { is_at_least(now, known) })
        and (now == was or any each in added {
          key == (each.code, receiver, each.at) and now == each.reception
        })
    }
}

// Saying the same thing twice changes nothing, and the order of reports doesn't matter.
pub fn State.add_report(edit self, receiver: Name, report: Report, now: Moment) {
  // The reply tells a receiver nothing about the tags, or about what was heard.
  claim if old @receivers.row(receiver) is none {
    fails :missing
  } else if report.span.to > now + 1m {
    fails :future
  } else if any each in report.detections {
    each.at < report.span.from or report.span.to < each.at
  } {
    fails :outside
  } else {
    succeeds
  }

  claim identical((@tags, @sites, @receivers), old (@tags, @sites, @receivers))
  claim identical(@ignoring, old @ignoring)
  claim if succeeds { @adds_listening_to(old self, receiver, report.span) }
  claim if succeeds { @adds_detections_to(old self, receiver, report.detections) }

  if not @receivers.has(receiver) { fail Refusal.missing }

  // A receiver that vouched for the future could go offline and still seem to be listening.
  if report.span.to > now + max_clock_error { fail Refusal.future }
  if not report.detections.all(each => report.span.has(each.at)) { fail Refusal.outside }

  @add_listening(receiver, report.span)
  for done, detection in report.detections {
    invariant @adds_detections_to(old self, receiver, report.detections[..done])

    key = (detection.code, receiver, detection.at)
    if @detections.get(key) is some(known) and not detection.reception.is_stronger_than(known) {
      continue
    }

    @detections.put(key, detection.reception)
  }
}

// Joins the span to those that it touches.
fn State.add_listening(edit self, receiver: Name, span: Span) {
  claim @adds_listening_to(old self, receiver, span)

  var from = span.from, to = span.to, absorbed = List<(Name, Moment)>()
  for row in @listening.all().under(receiver).through((receiver, span.to)).reversed() {
    invariant from <= span.from and span.to <= to
    invariant every key in absorbed {
      key.0 == receiver and from <= key.1 and @listening.row(key) is some(end) and end <= to
    }

    invariant every at: Moment {
      if from <= at <= to { span.from <= at <= span.to or @was_listening(receiver, at) }
    }

    if row.value() < span.from { break }
    from = min(from, row.key().1)
    to = max(to, row.value())
    absorbed.push(row.key())
  }

  for done, key in absorbed {
    invariant every other: (Name, Moment) {
      @listening.row(other)
        == if absorbed[..done].has(other) { none } else { (old @listening).row(other) }
    }

    @listening.remove(key)
  }

  prove every other: (Name, Moment) {
    absorbed.has(other) or @listening.row(other) == (old @listening).row(other)
  }

  @listening.insert((receiver, from), to)
  prove @listening.row((receiver, from)) == to
  prove every at: Moment {
    if from <= at <= to { @was_listening(receiver, at) }
  }

  prove every other: (Name, Moment) {
    if (old @listening).row(other) is some(end) {
      absorbed.has(other) or @listening.row(other) == end
    }
  }

  prove every name: Name {
    every at: Moment {
      if (old self).was_listening(name, at) { @was_listening(name, at) }
    }
  }

  prove every name: Name {
    every at: Moment {
      if @was_listening(name, at) {
        (old self).was_listening(name, at) or (name == receiver and from <= at <= to)
      }
    }
  }
}

// Returns all that the receiver reported, including any time that's ignored.
pub fn State.coverage(self, receiver: Name) -> Coverage {
  claim every at: Moment {
    @was_listening(receiver, at) == any span in result.spans { span.from <= at <= span.to }
  }

  rows = @listening.all().under(receiver).to_list()
  prove every (key, to) in rows {
    key.0 == receiver and @listening.row((receiver, key.1)) == to
  }

  prove every from: Moment {
    if @listening.row((receiver, from)) is some(to) { rows.has(((receiver, from), to)) }
  }

  Coverage(rows.map(((key, to)) => Span { from: key.1, to }))
}

// Returns a receiver's detections of a code, in order of time.
pub fn State.detections_of(self, code: Code, receiver: Name) -> List<Pulse> {
  // A proof doesn't know the order of a walk under a prefix.
  tested claim every i in 1..result.size { result[i - 1].at < result[i].at }

  claim every pulse in result { @heard(code, receiver, pulse.at) == pulse.reception }
  claim every at: Moment {
    if @heard(code, receiver, at) is some(reception) { result.has(Pulse { at, reception }) }
  }

  var found = List<Pulse>()
  for row in @detections.all().under((code, receiver)) {
    invariant every pulse in found { @heard(code, receiver, pulse.at) == pulse.reception }
    invariant every at: Moment {
      if @heard(code, receiver, at) is some(reception) {
        _rest.rows_left().has((code, receiver, at)) or found.has(Pulse { at, reception })
      }
    }

    found.push(Pulse { at: row.key().2, reception: row.value() })
  }

  found
}

// ## What researchers set aside

pub spec fn State.is_ignored(self, receiver: Name, at: Moment) -> Bool {
  any from: Moment {
    @ignoring.row((receiver, from)) is some(to) and from <= at < to
  }
}

// Nothing is deleted, so that this can be taken back.
pub fn State.ignore(edit self, receiver: Name, window: Window) {
  require window.from < window.to
  claim if old @receivers.row(receiver) is none { fails :missing } else { succeeds }
  claim identical(self, State { ..old self, ignoring: @ignoring })
  claim if succeeds {
    every name: Name {
      every at: Moment {
        @is_ignored(name, at)
          == ((old self).is_ignored(name, at)
            or (name == receiver and window.from <= at < window.to))
      }
    }
  }

  if not @receivers.has(receiver) { fail Refusal.missing }

  // The window is joined to those that it touches.
  var from = window.from, to = window.to
  for each in @ignored_at(receiver).windows {
    invariant from <= window.from and window.to <= to
    invariant every key: (Name, Moment) {
      @ignoring.row(key) == (old @ignoring).row(key)
        or (@ignoring.row(key) is none
          and key.0 == receiver
          and from <= key.1
          and (old @ignoring).row(key) is some(end)
          and end <= to)
    }

    invariant every at: Moment {
      if from <= at < to {
        window.from <= at < window.to or (old self).is_ignored(receiver, at)
      }
    }

    if each.to < window.from or window.to < each.from { continue }
    from = min(from, each.from)
    to = max(to, each.to)
    @ignoring.remove((receiver, each.from))
  }

  @ignoring.insert((receiver, from), to)
}

pub fn State.unignore(edit self, receiver: Name, window: Window) {
  require window.from < window.to
  claim if old @receivers.row(receiver) is none { fails :missing } else { succeeds }
  claim identical(self, State { ..old self, ignoring: @ignoring })
  claim if succeeds {
    every name: Name {
      every at: Moment {
        @is_ignored(name, at)
          == ((old self).is_ignored(name, at)
            and not (name == receiver and window.from <= at < window.to))
      }
    }
  }

  if not @receivers.has(receiver) { fail Refusal.missing }

  known = @ignored_at(receiver)
  for done, each in known.windows {
    invariant every k in done..known.windows.size {
      @ignoring.row((receiver, known.windows[k].from)) == known.windows[k].to
    }

    // Only the rows that are still to come reach into the window, and nothing else has changed.
    invariant every from: Moment {
      if @ignoring.row((receiver, from)) is some(to) and from < window.to and window.from < to {
        any k in done..known.windows.size { known.windows[k].from == from }
      }
    }

    invariant every name: Name {
      every at: Moment {
        (name == receiver and window.from <= at < window.to)
          or @is_ignored(name, at) == (old self).is_ignored(name, at)
      }
    }

    if each.to <= window.from or window.to <= each.from { continue }
    @ignoring.remove((receiver, each.from))
    if each.from < window.from { @ignoring.insert((receiver, each.from), window.from) }
    if window.to < each.to { @ignoring.insert((receiver, window.to), each.to) }
  }
}

pub fn State.ignored_at(self, receiver: Name) -> Ignored {
  claim every at: Moment {
    @is_ignored(receiver, at) == any window in result.windows { window.from <= at < window.to }
  }

  claim every window in result.windows { @ignoring.row((receiver, window.from)) == window.to }
  claim every from: Moment {
    if @ignoring.row((receiver, from)) is some(to) { result.windows.has(Window { from, to }) }
  }

  rows = @ignoring.all().under(receiver).to_list()
  Ignored(rows.map(((key, to)) => Window { from: key.1, to }))
}

// Returns the detections that aren't ignored, in order of time.
pub fn State.counted_detections(self, code: Code, receiver: Name) -> List<Pulse> {
  claim every pulse in result {
    @heard(code, receiver, pulse.at) == pulse.reception and not @is_ignored(receiver, pulse.at)
  }

  // No other is left out.
  claim every at: Moment {
    if @heard(code, receiver, at) is some(reception) {
      @is_ignored(receiver, at) or result.has(Pulse { at, reception })
    }
  }

  var found = @detections_of(code, receiver)
  if found.is_empty() { return found }
  ignored = @ignored_at(receiver)
  found.retain(pulse => not ignored.has(pulse.at))
  found
}
