// Counting a frame as kept or spoiled.
part of state

pub fn State.report(edit self, id: FrameId, verdict: Verdict, now: Time) {
  // The first report of a frame is always taken, and adds one to its goal if it was kept.
  claim if old @last_frame is some(frame) and frame.id == id and frame.verdict is none {
    succeeds
      and (old @goals).row(frame.goal) is some(before)
      and @goals.row(frame.goal)?.kept == before.kept + if verdict is :kept { 1 } else { 0 }
  }

  // Any other report changes nothing.
  claim if old @last_frame is some(frame) and frame.id == id and frame.verdict is none {
    @last_frame == Frame { ..frame, verdict } and @goals.differs_only_at(old @goals, frame.goal)
  } else {
    identical(self, old self)
  }

  frame = @last_frame else fail Refusal.no_frame
  if id > frame.id { fail Refusal.no_frame }
  if id == frame.id and frame.verdict == verdict { return }  // The script missed the first reply.
  if id < frame.id or frame.verdict is not none { fail Refusal.reported }

  has_goal = @goals.update(frame.goal, goal => goal.record(verdict))
  if not has_goal { panic("a goal isn't dropped while its frame is unreported") }
  @last_frame = Frame { ..frame, verdict }

  target = frame.goal.target
  match verdict {
    :kept => @setbacks.remove(target)
    :spoiled => {
      spoiled = (@setbacks.get(target)?.spoiled else 0) + 1
      @setbacks.put(target, Setback { spoiled, reported: now })
    }
  }
}

fn State.unreported_frame(self) -> Frame? {
  frame = try @last_frame
  if frame.verdict is none { frame } else { none }
}
