// Older builds saved a pause for clouds in the night. It's moved to `State.is_cloudy` as the server
// starts, so no command has to know of it.
part of state

pub fn upgrade_saved_data() {
  if database.state().night?.has_old_pause == true {
    database.change(rules.no_caller(), (state, _) => state.move_old_pause())
  }
}

fn State.move_old_pause(edit self) {
  // No pause is lost or begun, and none is left behind to come back after CLEAR.
  claim @is_cloudy == (old @is_cloudy or (old @night)?.has_old_pause == true)
  claim @night?.has_old_pause != true

  // Nothing else changes.
  claim identical(self, State { ..old self, night: @night, is_cloudy: @is_cloudy })
  claim @night?.ends == (old @night)?.ends
    and @night?.filter == (old @night)?.filter
    and @night?.is_focused == (old @night)?.is_focused
    and @night?.highest_reading == (old @night)?.highest_reading

  if edit @night is some(night) and night.has_old_pause {
    night.forget_old_pause()
    @is_cloudy = true
  }
}
