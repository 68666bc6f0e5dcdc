// The stored data, and the changes that can be made to it.
import server/saved_state
import server/store
import ./coverage { Coverage, Span }
import ./names { Name }
import ./pulses { Detection, Pulse, Reception }
import ./refusal { Refusal }
import ./sites { Receiver, Site }
import ./tags { Code, Tag }

const max_records = 100_000  // Of each kind.
const max_clock_error = 1m

pub data TagIndexes { code: store.Index<Code> }

pub TagIndexes is store.Indexes<Name, Tag> {
  fn add_keys(edit self, _name: Name, tag: Tag) { @code.add(tag.code) }
}

pub type State {
  pub readonly tags: store.Table<Name, Tag, store.InMemory, TagIndexes> = store.Table(),
  pub readonly sites: store.Table<Name, Site> = store.Table(),
  pub readonly receivers: store.Table<Name, Receiver> = store.Table(),

  // The end of each span in which a receiver listened, by the receiver and the span's start.
  listening: store.Table<(Name, Moment), Moment, store.OnDisk> = store.Table(),

  // Everything that was detected, by code, receiver and time. Noise is kept too, since a tag may be
  // registered after it was first heard.
  detections: store.Table<(Code, Name, Moment), Reception, store.OnDisk> = store.Table(),
}

pub State is store.Tables

// The state at one moment, so that the parts of an answer agree while reports keep coming in.
pub type Snapshot = Frozen<State>

pub const database = saved_state.Database<State>.new()

pub State is saved_state.Stored {
  fn rules(_before: State, _after: State, edit _tx: saved_state.Tx) {}
}

// ## The register

// Each kind of record has its own names.
pub type Record = tag(Tag) | site(Site) | receiver(Receiver)

// Registering the same details again is allowed, so that a client can retry.
pub fn State.register(edit self, name: Name, record: Record) {
  match @record_it_would_replace(name, record) {
    some(known) => if known != record { fail Refusal.exists }
    none => @put(name, record)
  }
}

// Corrects a record. Answers are worked out when they're asked for, so this applies to the past
// too.
pub fn State.amend(edit self, name: Name, record: Record) {
  if @record_it_would_replace(name, record) is none { fail Refusal.missing }
  @put(name, record)
}

fn State.record_it_would_replace(self, name: Name, record: Record) -> Record? {
  match record {
    :tag(_) => @tags.get(name).map(tag => Record.tag(tag))
    :site(_) => @sites.get(name).map(site => Record.site(site))
    :receiver(_) => @receivers.get(name).map(receiver => Record.receiver(receiver))
  }
}

// If this fails, the change that it's in is discarded.
fn State.put(edit self, name: Name, record: Record) {
  match record {
    :tag(tag) => @tags.put(name, tag)
    :site(site) => @sites.put(name, site)
    :receiver(receiver) => {
      if not @sites.has(receiver.site) { fail Refusal.site }
      @receivers.put(name, receiver)
    }
  }

  if [@tags.size(), @sites.size(), @receivers.size()].any(size => size > max_records) {
    fail Refusal.full
  }
}

pub fn State.tags_with(self, code: Code) -> List<(Name, Tag)> {
  @tags.all_with_key(it => it.code, code).to_list()
}

// ## What receivers report

// A receiver listened throughout `span`, and this is all that it heard. The two are saved together,
// or else a detection that's still on its way would look like silence.
pub data Report { span: Span, detections: List<Detection> }

// Saying the same thing twice changes nothing, and the order of reports doesn't matter.
pub fn State.add_report(edit self, receiver: Name, report: Report, now: Moment) {
  if not @receivers.has(receiver) { fail Refusal.missing }

  // A receiver that vouched for the future could go offline and still seem to be listening.
  if report.span.to > now + max_clock_error { fail Refusal.future }
  if not report.detections.all(each => report.span.has(each.at)) { fail Refusal.outside }

  @add_listening(receiver, report.span)
  for detection in report.detections {
    key = (detection.code, receiver, detection.at)
    if @detections.get(key) is some(known) and not detection.reception.is_stronger_than(known) {
      continue
    }

    @detections.put(key, detection.reception)
  }
}

// Joins the span to those that it touches.
fn State.add_listening(edit self, receiver: Name, span: Span) {
  var from = span.from, to = span.to, absorbed = List<(Name, Moment)>()
  for row in @listening.all().under(receiver).through((receiver, span.to)).reversed() {
    if row.value() < span.from { break }
    from = min(from, row.key().1)
    to = max(to, row.value())
    absorbed.push(row.key())
  }

  for key in absorbed { @listening.remove(key) }
  @listening.insert((receiver, from), to)
}

pub fn State.coverage(self, receiver: Name) -> Coverage {
  Coverage(@listening.all().under(receiver).map(row => Span { from: row.key().1, to: row.value() }))
}

// Returns a receiver's detections of a code, in order of time.
pub fn State.detections_of(self, code: Code, receiver: Name) -> List<Pulse> {
  @detections.all()
    .under((code, receiver))
    .map(row => Pulse { at: row.key().2, reception: row.value() })
}
