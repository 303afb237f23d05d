// Opening and closing a night, and its focus.
part of state

// A night that has run out needn't be closed first.
pub fn State.open_night(edit self, now: Time, ends: Time) {
  if @site is none or not @outlines.has(outline_key) { fail Refusal.no_view }
  if @night is some(night) and not night.is_over(now) { fail Refusal.night_open }
  @night = Night.open(now, ends)
}

pub fn State.close_night(edit self) {
  if @night is none { fail Refusal.no_night }
  @night = none
}

pub fn State.lose_focus(edit self) { @night_to_edit().lose_focus() }

pub fn State.confirm_focus(edit self, filter: Name) { @night_to_edit().confirm_focus(filter) }

fn State.night_to_edit(edit self) -> edit Night fails Refusal {
  edit night = @night else fail Refusal.no_night
  night
}
