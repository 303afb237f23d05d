// Why wishes can share their windows.
part of planner

proof fn equal_subjects(
  a: Subject,
  b: Subject,
  windows: [Window],
  view: View,
  now: Time,
  night_ends: Time,
) {
  require a == b and view.has_windows(a, now, night_ends, windows)
  claim view.has_windows(b, now, night_ends, windows)
}
