// Shorthand for the tests.
import ./coverage { Span }

// A time that's this long after midnight on 1 September 2020.
pub fn at(offset: Duration) -> Moment { Moment.from_seconds(1_598_918_400) + offset }

pub fn span(from: Duration, to: Duration) -> Span { Span { from: at(from), to: at(to) } }
