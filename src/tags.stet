// A radio tag on a bird.
import ./names { Name }

// Several tags may send the same code.
pub type Code = u32

// The time from one pulse to the next.
pub type Interval = Duration where 1s <= it <= 10m

pub data Tag {
  species: Name,
  code: Code,
  interval: Interval,
  fitted: Moment,
  expires: Moment,  // When its battery should run out, or when it was taken off the bird.
} where fitted < expires

pub fn Tag.is_on_bird(self, at: Moment) -> Bool { @fitted <= at <= @expires }
