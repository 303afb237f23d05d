// The saved data, and the changes that can be made to it.
import server/saved_state
import server/store
import ./names { Name }
import ./refusal { Refusal }
import ./sky { Coordinates }

const max_targets = 1_000

pub type State {
  pub readonly targets: store.Table<Name, Coordinates> = store.Table(max_rows: max_targets),
}

pub State is store.Tables

pub const database = saved_state.Database<State>.new()

pub fn State.new() -> State { State {} }

pub State is saved_state.Stored {
  fn rules(_before: State, _after: State, edit _tx: saved_state.Tx) {}
}

pub fn State.set_target(edit self, name: Name, coordinates: Coordinates) {
  if @targets.size() >= max_targets and not @targets.has(name) { fail Refusal.full }
  @targets.put(name, coordinates)
}
