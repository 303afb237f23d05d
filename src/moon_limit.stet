// How much moon a filter can stand.
import server/store
import ./angles { Separation }
import ./moon { Moon, Percent }

// A moon that's at least this much lit bars a target that's this far from it, or nearer.
pub data Step { percent: Percent, distance: Separation }

pub type MoonLimit { pub readonly steps: List<Step> }
  claim @steps.size >= 1
  claim every i in 1..@steps.size { @steps[i - 1].percent < @steps[i].percent }

pub MoonLimit is store.Row

// Returns none unless there's a step, and each percent is larger than the one before.
pub fn MoonLimit.of(take steps: List<Step>) -> MoonLimit? {
  claim if result is some(limit) { limit.steps == steps }

  if steps.is_empty() { return none }
  if not every i in 1..steps.size { steps[i - 1].percent < steps[i].percent } { return none }
  MoonLimit { steps }
}

// The moon lights the sky even from behind a roof, so the outline plays no part in this.
pub fn MoonLimit.bars(self, moon: Moon, distance: Separation) -> Bool {
  moon.direction.altitude > 0
    and @steps.any(step => moon.percent >= step.percent and distance <= step.distance)
}

pub fn MoonLimit.largest_distance(self) -> Separation {
  @steps.map(step => step.distance).max() else panic("a limit has a step")
}
