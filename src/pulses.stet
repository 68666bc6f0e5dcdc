// What a receiver hears. A detection may be a tag's pulse, or noise that was decoded as one.
import ./tags { Code }

pub type Signal = Int where -200 <= it <= 100  // In dBm.
pub type Bearing = Int where 0 <= it < 360     // In degrees clockwise from true north.

// `antenna` is the way that the antenna points, or none if it hears all round.
pub data Reception { signal: Signal, antenna: Bearing? }

pub data Detection { code: Code, at: Moment, reception: Reception }

// A detection whose code and receiver are known from the list that it's in.
pub data Pulse { at: Moment, reception: Reception }

// The antenna settles a tie, so that it doesn't matter which was reported first.
pub fn Reception.is_stronger_than(self, other: Reception) -> Bool {
  (@signal, @antenna else -1) > (other.signal, other.antenna else -1)
}
