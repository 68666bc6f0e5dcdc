// What a question about the birds is answered from: the saved data as it was when it was asked.
//
// A snapshot's tables in memory last for as long as it's held. But the store gives up its rows on
// disk soon after rewriting its files, and a question may take much longer than that. So the times
// of listening are read at the start, and they pick out the question's detections from newer rows.
import error
import server/saved_state
import server/store
import ./coverage { Listening, Span }
import ./names { Name }
import ./pulses { Pulse }
import ./state { database, Snapshot, State }
import ./tags { Code }

// The store fails a read with this status if it can't get a snapshot's rows in time, as happens
// once it has given them up. A damaged file has another status, and reading newer rows won't help.
const rows_unavailable = 503

// Only the tables that `state` has in memory may be read from it.
pub type View { pub readonly state: Snapshot, listening: Map<Name, Listening> }
  claim every receiver, times in @listening { is_listening_of(@state, receiver, times) }

pub spec fn is_listening_of(state: State, receiver: Name, times: Listening) -> Bool {
  opaque

  (every at: Moment {
    state.was_listening(receiver, at)
      == any span in times.reported.spans { span.from <= at <= span.to }
  })
    and every at: Moment {
      (state.was_listening(receiver, at) and not state.is_ignored(receiver, at))
        == any span in times.counted.spans { span.from <= at <= span.to }
    }
}

// The snapshot has to be a new one.
pub fn View.new(state: Snapshot) -> View {
  claim if succeeds { identical(result.state, state) }

  View { state, listening: store.read_state(copy state, saved => listening_in(saved)) }
}

fn listening_in(state: State) -> Map<Name, Listening> {
  claim every receiver, times in result { is_listening_of(state, receiver, times) }

  var found = Map<Name, Listening>()
  for receiver in state.receivers.all().keys() {
    reported = state.coverage(receiver)
    found[receiver] = Listening { reported, counted: state.ignored_at(receiver).cut_from(reported) }
  }

  found
}

pub fn View.listening_of(self, receiver: Name) -> read Listening {
  claim is_listening_of(@state, receiver, result)

  @listening.get(receiver) else panic("the receiver is registered")
}

// How much of the span the receiver listened to. Ignored time isn't listening.
pub fn View.time_listened(self, receiver: Name, span: Span) -> Duration {
  @listening_of(receiver).counted.time_in(span)
}

// Whether the receiver reported the pulse at a time that isn't ignored. It's in the question's own
// rows, or else in newer ones at a time that had already been reported.
pub spec fn counts(state: State, code: Code, receiver: Name, pulse: Pulse) -> Bool {
  not state.is_ignored(receiver, pulse.at)
    and (state.heard(code, receiver, pulse.at) == pulse.reception
      or (state.was_listening(receiver, pulse.at) and is_saved_now(code, receiver, pulse)))
}

// Returns a receiver's detections of a code that aren't ignored, in order of time.
pub fn View.detections(self, code: Code, receiver: Name) -> List<Pulse> {
  claim if succeeds {
    every pulse in result { counts(@state, code, receiver, pulse) }
  }

  store.read_state(
    copy @state,
    saved => saved.counted_detections(code, receiver),
  ) catch error.Error { status: views.rows_unavailable, .. } {
    // No detection is ever lost, so these have all that the question's own rows had.
    counted = @listening_of(receiver).counted
    latest_detections(code, receiver)
      .filter(pulse => counted.covers(Span { from: pulse.at, to: pulse.at }))
  }
}

spec fn is_saved_now(code: Code, receiver: Name, pulse: Pulse) -> Bool {
  any saved_state.Database<State>.state(_) returned latest {
    latest.heard(code, receiver, pulse.at) == pulse.reception
  }
}

// The store can rewrite its files during this read too, so it gets a second try.
fn latest_detections(code: Code, receiver: Name) -> List<Pulse> {
  claim if succeeds {
    every pulse in result { is_saved_now(code, receiver, pulse) }
  }

  store.read_state(
    database.state(),
    saved => saved.detections_of(code, receiver),
  ) catch error.Error { status: views.rows_unavailable, .. } {
    store.read_state(database.state(), saved => saved.detections_of(code, receiver))
  }
}
