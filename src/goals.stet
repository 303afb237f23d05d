// What the owner wants of each target, and how much of it she has.
import ./names { Name }

pub type Seconds = Int where 1 <= it <= 86_400  // No night is longer than a day.

// Exposures of different lengths aren't interchangeable, so each length is a goal of its own.
pub data GoalKey { target: Name, filter: Name, seconds: Seconds }

pub GoalKey is Ordered

pub data Goal { wanted: Size, kept: Int = 0, spoiled: Int = 0 }
