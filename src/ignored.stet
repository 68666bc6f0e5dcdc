// The times at which a receiver was being fooled, as researchers have given them.
import ./coverage { Coverage, Span, Window }

// The windows are in order, aren't empty, and don't touch.
pub type Ignored { pub readonly windows: List<Window> }
  where every i, window in windows {
    window.from < window.to and (i == 0 or windows[i - 1].to < window.from)
  }

pub fn Ignored.new(take windows: List<Window>) -> Ignored { Ignored { windows } }

spec fn is_in_any(spans: [Span], at: Moment) -> Bool {
  any span in spans { span.from <= at <= span.to }
}

spec fn Ignored.covers(self, at: Moment) -> Bool {
  any window in @windows { window.from <= at < window.to }
}

pub fn Ignored.has(self, at: Moment) -> Bool {
  claim result == @covers(at)

  @windows.get(@windows.partition_point(window => window.to <= at)) is some(next) and next.has(at)
}

// Returns the reported times that aren't ignored. A real bird's pulses are set aside along with the
// false ones, so ignored time is an outage, and not a silence.
pub fn Ignored.cut_from(self, reported: Coverage) -> Coverage {
  claim every at: Moment {
    is_in_any(result.spans, at) == (is_in_any(reported.spans, at) and not @covers(at))
  }

  Coverage(reported.spans.flat_map(span => @parts_left_of(span)))
}

fn Ignored.parts_left_of(self, span: Span) -> List<Span> {
  claim every at: Moment {
    is_in_any(result, at) == (span.from <= at <= span.to and not @covers(at))
  }

  var parts = List<Span>(), from = span.from
  first = @windows.partition_point(window => window.to <= span.from)
  for i in first..@windows.size {
    invariant span.from <= from and every k in 0..i { @windows[k].to <= from }
    invariant every k in i..@windows.size { from < @windows[k].to }
    invariant every at: Moment {
      is_in_any(parts, at) == (span.from <= at <= span.to and at < from and not @covers(at))
    }

    window = @windows[i]
    if window.from > span.to { break }
    if from < window.from { parts.push(Span { from, to: window.from - 1us }) }
    from = window.to
  }

  if from <= span.to { parts.push(Span { from, to: span.to }) }
  parts
}
