// When a receiver was listening. At any other time it was offline, and its silence means nothing.

// Both ends are included.
pub data Span { from: Moment, to: Moment } where from <= to

pub fn Span.length(self) -> Duration { @to - @from }

pub fn Span.has(self, at: Moment) -> Bool { @from <= at <= @to }

// Unlike a Span, it leaves out `to`, so that windows can follow each other.
pub data Window { from: Moment, to: Moment }

pub fn Window.has(self, at: Moment) -> Bool { @from <= at < @to }

// The spans are in order, and don't touch.
pub type Coverage { pub readonly spans: List<Span> }
  where every i in 1..spans.size { spans[i - 1].to < spans[i].from }

pub fn Coverage.new(take spans: List<Span>) -> Coverage { Coverage { spans } }

// When a receiver listened. Time that's ignored is still `reported`, and the COVERAGE command lists
// it, but it isn't `counted`. Only counted time shows that a bird wasn't heard.
pub data Listening { reported: Coverage, counted: Coverage }

proof fn spans_are_in_order(coverage: Coverage) {
  claim every j, later in coverage.spans {
    every i in 0..j { coverage.spans[i].to < later.from }
  }
}

// Whether the receiver listened for the whole of `span`, without a break.
pub fn Coverage.covers(self, span: Span) -> Bool {
  claim result == any each in @spans { each.from <= span.from and span.to <= each.to }

  first = @spans.get(@spans.partition_point(each => each.to < span.from)) else return false
  first.from <= span.from and span.to <= first.to
}

// How much of `span` the receiver listened to.
pub fn Coverage.time_in(self, span: Span) -> Duration {
  claim if @covers(span) { result == span.length() }

  proof spans_are_in_order(self)
  var total = 0s
  for done, each in @spans[@spans.partition_point(each => each.to < span.from)..] {
    invariant if @covers(span) {
      total == if done == 0 { 0s } else { span.length() }
    }

    if each.from > span.to { break }
    total += min(each.to, span.to) - max(each.from, span.from)
  }

  total
}

// The first time from `from` on at which the receiver was listening.
pub fn Coverage.first_listening(self, from: Moment) -> Moment? {
  claim (result is not none) == any each in @spans { from <= each.to }
  claim if result is some(at) { from <= at }

  @spans.get(@spans.partition_point(each => each.to < from)).map(span => max(span.from, from))
}

// When the receiver next came back online.
pub fn Coverage.next_start(self, after: Moment) -> Moment? {
  claim if result is some(start) { start > after }
  claim every each in @spans {
    if each.from > after { result is some(start) and start <= each.from }
  }

  @spans.get(@spans.partition_point(each => each.from <= after))?.from
}
