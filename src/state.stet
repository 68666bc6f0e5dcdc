// The stored data, and the changes that can be made to it.
import server/saved_state
import server/store
import ./coverage { Coverage, Span }
import ./names { Name }
import ./refusal { Refusal }
import ./sites { Receiver, Site }
import ./tags { Tag }

const max_records = 100_000  // Of each kind.
const max_clock_error = 1m

pub type State {
  pub readonly tags: store.Table<Name, Tag> = store.Table(),
  pub readonly sites: store.Table<Name, Site> = store.Table(),
  pub readonly receivers: store.Table<Name, Receiver> = store.Table(),

  // The end of each span in which a receiver listened, by the receiver and the span's start.
  listening: store.Table<(Name, Moment), Moment, store.OnDisk> = store.Table(),
}

pub State is store.Tables

pub const database = saved_state.Database<State>.new()

pub State is saved_state.Stored {
  fn rules(_before: State, _after: State, edit _tx: saved_state.Tx) {}
}

// ## The register

// Each kind of record has its own names.
pub type Record = tag(Tag) | site(Site) | receiver(Receiver)

// Registering the same details again is allowed, so that a client can retry.
pub fn State.register(edit self, name: Name, record: Record) {
  match @record_it_would_replace(name, record) {
    some(known) => if known != record { fail Refusal.exists }
    none => @put(name, record)
  }
}

// Corrects a record. Answers are worked out when they're asked for, so this applies to the past
// too.
pub fn State.amend(edit self, name: Name, record: Record) {
  if @record_it_would_replace(name, record) is none { fail Refusal.missing }
  @put(name, record)
}

fn State.record_it_would_replace(self, name: Name, record: Record) -> Record? {
  match record {
    :tag(_) => @tags.get(name).map(tag => Record.tag(tag))
    :site(_) => @sites.get(name).map(site => Record.site(site))
    :receiver(_) => @receivers.get(name).map(receiver => Record.receiver(receiver))
  }
}

// If this fails, the change that it's in is discarded.
fn State.put(edit self, name: Name, record: Record) {
  match record {
    :tag(tag) => @tags.put(name, tag)
    :site(site) => @sites.put(name, site)
    :receiver(receiver) => {
      if not @sites.has(receiver.site) { fail Refusal.site }
      @receivers.put(name, receiver)
    }
  }

  if [@tags.size(), @sites.size(), @receivers.size()].any(size => size > max_records) {
    fail Refusal.full
  }
}

// ## What receivers report

// Saying the same thing twice changes nothing, and the order of reports doesn't matter.
pub fn State.add_report(edit self, receiver: Name, span: Span, now: Moment) {
  if not @receivers.has(receiver) { fail Refusal.missing }

  // A receiver that vouched for the future could go offline and still seem to be listening.
  if span.to > now + max_clock_error { fail Refusal.future }
  @add_listening(receiver, span)
}

// Joins the span to those that it touches.
fn State.add_listening(edit self, receiver: Name, span: Span) {
  var from = span.from, to = span.to, absorbed = List<(Name, Moment)>()
  for row in @listening.all().under(receiver).through((receiver, span.to)).reversed() {
    if row.value() < span.from { break }
    from = min(from, row.key().1)
    to = max(to, row.value())
    absorbed.push(row.key())
  }

  for key in absorbed { @listening.remove(key) }
  @listening.insert((receiver, from), to)
}

pub fn State.coverage(self, receiver: Name) -> Coverage {
  Coverage(@listening.all().under(receiver).map(row => Span { from: row.key().1, to: row.value() }))
}
