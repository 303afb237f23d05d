// Older builds saved a pause for clouds in the night. It's moved to `State.is_cloudy` as the server
// starts, so no command has to know of it.
part of state

pub fn upgrade_saved_data() {
  // It succeeds only if there was no old pause, or moving it has been saved.
  claim if succeeds {
    any saved_state.Database<State>.state(_) returned saved {
      saved.night?.has_old_pause != true or saved_state.Database<State>.change<()>(_, _) returned _
    }
  }

  if database.state().night?.has_old_pause != true { return }
  database.change(rules.no_caller(), (state, _) => {
    claim State.move_old_pause called

    state.move_old_pause()
  })
}

fn State.move_old_pause(edit self) {
  // No pause is lost or begun, and none is left behind to come back after CLEAR.
  claim @is_cloudy == (old @is_cloudy or (old @night)?.has_old_pause == true)
  claim @night?.has_old_pause != true

  // Nothing else changes.
  claim identical(self, State { ..old self, night: @night, is_cloudy: @is_cloudy })
  claim @night?.ends == (old @night)?.ends
    and @night?.filter == (old @night)?.filter
    and @night?.is_focused == (old @night)?.is_focused
    and @night?.highest_reading == (old @night)?.highest_reading

  if edit @night is some(night) and night.has_old_pause {
    night.forget_old_pause()
    @is_cloudy = true
  }
}
