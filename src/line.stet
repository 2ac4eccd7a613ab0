// The rule for who's next in one desk's line.
import ./terms { Number }

// How often priority visitors may overtake an ordinary visitor at one desk.
pub const max_overtakes = 3

pub type Overtakes = Int where 0 <= it <= max_overtakes

// What the rule needs to know about someone in the line. It doesn't matter when or how they joined
// it, so someone who returns, or comes from another desk, has the place that their number gives.
pub data Waiter { number: Number, is_priority: Bool, overtakes: Overtakes }

// Picks the most senior priority visitor, unless that would overtake someone once too often, and
// otherwise the most senior visitor of all. The line may be in any order.
pub fn next_in(line: [Waiter]) -> Waiter? {
  // A counter never stands idle while someone waits.
  claim (result is none) == line.is_empty()
  claim if result is some(next) { line.has(next) }

  // Only a priority visitor overtakes, and only ordinary visitors who are still under the limit.
  claim if result is some(next) {
    every other in line {
      if other.number < next.number {
        next.is_priority and not other.is_priority and other.overtakes < max_overtakes
      }
    }
  }

  // A priority visitor is kept behind an ordinary one only for someone who has reached the limit.
  claim if result is some(next) and not next.is_priority {
    every urgent in line {
      if urgent.is_priority {
        any other in line {
          other.number < urgent.number and other.overtakes == max_overtakes
        }
      }
    }
  }

  senior = try line.min_by(waiter => waiter.number)
  urgent_waiters = line.filter(waiter => waiter.is_priority)
  urgent = urgent_waiters.min_by(waiter => waiter.number) else return senior
  is_held_back =
    line.any(other => other.number < urgent.number and other.overtakes == max_overtakes)
  if is_held_back { senior } else { urgent }
}
