// The times at which a receiver was being fooled, as researchers have given them.
import ./coverage { Window }

// The windows are in order, aren't empty, and don't touch.
pub type Ignored { pub readonly windows: List<Window> }
  where every i, window in windows {
    window.from < window.to and (i == 0 or windows[i - 1].to < window.from)
  }

pub fn Ignored.new(take windows: List<Window>) -> Ignored { Ignored { windows } }

pub fn Ignored.has(self, at: Moment) -> Bool {
  claim result == any window in @windows { window.from <= at < window.to }

  @windows.get(@windows.partition_point(window => window.to <= at)) is some(next) and next.has(at)
}
