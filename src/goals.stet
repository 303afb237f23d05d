// What the owner wants of each target, and how much of it she has.
import ./names { Name }
import ./sky { Coordinates }
import ./times { Time }

pub type Seconds = Int where 1 <= it <= 86_400  // No night is longer than a day.

// Exposures of different lengths aren't interchangeable, so each length is a goal of its own.
pub data GoalKey { target: Name, filter: Name, seconds: Seconds }

pub GoalKey is Ordered

pub data Goal { wanted: Size, kept: Int = 0, spoiled: Int = 0 }

pub fn Goal.is_finished(self) -> Bool { @kept >= @wanted }

pub type FrameId = Int where it >= 1
pub type Verdict = kept | spoiled

// What the script was told about a frame, besides its number and its goal.
pub data Offer { coordinates: Coordinates, start_by: Time }

// An exposure that was issued. It has no verdict until the script reports it.
pub data Frame {
  id: FrameId,
  goal: GoalKey,
  verdict: Verdict? = none,
  offer: Offer? = none,  // The builds before AGAIN didn't save this.
}

pub fn Goal.record(edit self, verdict: Verdict) {
  match verdict {
    :kept => @kept += 1
    :spoiled => @spoiled += 1
  }
}
