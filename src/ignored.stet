// The times at which a receiver was being fooled, as researchers have given them.
import ./coverage { Coverage, Span, Window }

// The windows are in order, aren't empty, and don't touch.
pub type Ignored { pub readonly windows: List<Window> }
  where every i, window in windows {
    window.from < window.to and (i == 0 or windows[i - 1].to < window.from)
  }

pub fn Ignored.new(take windows: List<Window>) -> Ignored { Ignored { windows } }

pub fn Ignored.has(self, at: Moment) -> Bool {
  claim result == any window in @windows { window.from <= at < window.to }

  @windows.get(@windows.partition_point(window => window.to <= at)) is some(next) and next.has(at)
}

// Returns the reported times that aren't ignored. A real bird's pulses are set aside along with the
// false ones, so ignored time is an outage, and not a silence.
pub fn Ignored.cut_from(self, reported: Coverage) -> Coverage {
  claim every at: Moment {
    (any span in result.spans { span.from <= at <= span.to })
      == ((any span in reported.spans { span.from <= at <= span.to })
        and not any window in @windows { window.from <= at < window.to })
  }

  var kept = List<Span>()
  for span in reported.spans {
    var from = span.from
    for window in @windows[@windows.partition_point(each => each.to <= span.from)..] {
      if window.from > span.to { break }
      if from < window.from { kept.push(Span { from, to: window.from - 1us }) }
      from = window.to
    }

    if from <= span.to { kept.push(Span { from, to: span.to }) }
  }

  Coverage(kept)
}
