// How an entry's weight climbs with bad luck.
import big { Nat }
import ./script { Climb }

// The written weight, and a step for each miss from the Nth on, but no more than the limit.
pub spec fn weight_at(climb: Climb, count: Int) -> Int {
  steps = max(count - climb.counter.threshold + 1, 0)
  raised = climb.entry.weight.value() + climb.step.value() * steps
  if climb.limit is some(limit) { min(raised, limit.value()) } else { raised }
}

// What the entry weighs when its climb has counted this many misses.
pub fn weight(climb: Climb, count: Int) -> Nat {
  claim result.value() == weight_at(climb, count)
  claim if count < climb.counter.threshold { result == climb.entry.weight }
  claim if climb.limit is some(limit) { result.value() <= limit.value() }

  if count < climb.counter.threshold { return climb.entry.weight }
  raised =
    climb.entry.weight.add(climb.step.mul(Nat.from_u64(u64(count - climb.counter.threshold + 1))))
  if climb.limit is some(limit) and limit.compare(raised) < 0 { limit } else { raised }
}

// A miss adds one to the count, until the entry has reached its limit.
pub spec fn next_count(climb: Climb, count: Int) -> Int {
  if climb.limit is some(limit) and weight_at(climb, count) == limit.value() {
    count
  } else {
    count + 1
  }
}

// Whether the count has stopped, because the entry can climb no higher.
pub fn is_at_limit(climb: Climb, count: Int) -> Bool {
  spec next = if result { count } else { count + 1 }
  claim next == next_count(climb, count)

  // A miss never lowers the weight, and stopping the count takes nothing from a player.
  claim weight_at(climb, next) >= weight_at(climb, count)
  claim every more: Size {
    weight_at(climb, next + more) == weight_at(climb, count + 1 + more)
  }

  climb.limit is some(limit) and weight(climb, count).compare(limit) == 0
}
