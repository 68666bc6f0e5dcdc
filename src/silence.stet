// A silence shows that a bird has gone only if the receivers were there to hear it.
import ./coverage { Coverage, Span }

// A bird may feed out of range all day and come back to roost, so it takes a whole day and night.
pub const length = 24h

// Whether each receiver was listening at each instant of the span.
pub spec fn all_listened(receivers: [Coverage], span: Span) -> Bool {
  every receiver in receivers {
    any listening in receiver.spans { listening.from <= span.from and span.to <= listening.to }
  }
}

// Whether all the receivers listened for the 24 hours from `start`, and none had a doubt in them.
pub spec fn is_silent_day(start: Moment, receivers: [Coverage], doubts: [Moment]) -> Bool {
  all_listened(receivers, Span { from: start, to: start + 24h })
    and every doubt in doubts { doubt < start or start + 24h < doubt }
}

// Finds the first whole day from `from` on, and before `until`, in which none of the receivers had
// an outage, and none heard anything that could have been the bird. Shorter spells aren't added up,
// or a receiver that's off each night would lose a bird that's only in range at night.
pub fn find(from: Moment, until: Moment, receivers: [Coverage], doubts: [Moment]) -> Span? {
  claim if result is some(day) {
    from <= day.from
      and day.to < until
      and day.length() == 24h
      and is_silent_day(day.from, receivers, doubts)
  }

  // No such day is missed.
  claim every other: Moment {
    if from <= other and other + 24h < until and is_silent_day(other, receivers, doubts) {
      result is some(day) and day.from <= other
    }
  }

  var start = from
  while start + length < until {
    // Each start that's skipped has an outage or a doubt in its day.
    invariant every other: Moment {
      if from <= other < start { not is_silent_day(other, receivers, doubts) }
    }

    day = Span { from: start, to: start + length }
    if receivers.first_where(receiver => not receiver.covers(day)) is some(interrupted) {
      start = try interrupted.next_start(after: start)
    } else if doubts.last_where(doubt => day.has(doubt)) is some(doubt) {
      start = doubt + 1us
    } else {
      return day
    }
  }

  none
}
