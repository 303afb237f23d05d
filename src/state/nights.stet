// Opening and closing a night, and pausing for clouds or focusing.
part of state

// A night that has run out needn't be closed first.
pub fn State.open_night(edit self, now: Time, ends: Time) {
  if @site is none or not @outlines.has(outline_key) { fail Refusal.no_view }
  if @night is some(night) and not night.is_over(now) { fail Refusal.night_open }
  @replace_night(Night.open(now, ends))
}

pub fn State.close_night(edit self) {
  if @night is none { fail Refusal.no_night }
  @replace_night(none)
}

// A pause that an older build saved in the night has to outlast it.
fn State.replace_night(edit self, take night: Night?) {
  @is_cloudy = @is_paused()
  @night = night
}

pub fn State.is_paused(self) -> Bool { @is_cloudy or @night?.has_old_pause == true }

pub fn State.set_cloudy(edit self, is_cloudy: Bool) {
  @is_cloudy = is_cloudy
  if edit @night is some(night) { night.has_old_pause = false }
}

pub fn State.lose_focus(edit self) { @night_to_edit().lose_focus() }

pub fn State.confirm_focus(edit self, filter: Name) { @night_to_edit().confirm_focus(filter) }

fn State.night_to_edit(edit self) -> edit Night fails Refusal {
  edit night = @night else fail Refusal.no_night
  night
}
