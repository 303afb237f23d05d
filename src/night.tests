test "focus has to be confirmed again after each filter change, even a change back" {
  var night = Night.open(0, 3_600)
  expect night.confirm_focus("L") fails Refusal.wrong_filter

  night.change_filter("L")
  expect not night.is_focused_with("L")
  night.confirm_focus("L")
  expect night.is_focused_with("L") and not night.is_focused_with("Ha")

  night.change_filter("Ha")
  expect night.confirm_focus("L") fails Refusal.wrong_filter
  night.change_filter("L")
  expect not night.is_focused_with("L")
}
