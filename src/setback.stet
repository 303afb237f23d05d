// When spoiled frames set a target back.
import ./times { Time }

const frames_to_set_back = 3
const setback_seconds = 30 * 60

// A target's spoiled frames since its last kept one, and when the latest was first reported. It's
// saved from the first of them, but it holds only from the third.
pub data Setback { spoiled: Int, reported: Time }

pub fn Setback.holds(self, now: Time) -> Bool {
  @spoiled >= frames_to_set_back and now < @reported + setback_seconds
}
