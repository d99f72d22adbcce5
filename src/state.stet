// The saved data, and the rules that every change to it has to follow.
import server/saved_state
import server/store
import ./oil { Liters, Name, Oil }
import ./refusal { Refusal }

pub data Tank { liters: Liters, oil: Oil }

pub type State {
  pub readonly tanks: store.Table<Name, Tank> = store.Table(max_rows: oil.max_tanks),
}

pub State is store.Tables

pub const database = saved_state.Database<State>.new()

pub State is saved_state.Stored {
  fn rules(_before: State, _after: State, edit _tx: saved_state.Tx) {}
}

// Adds a tank, or says what one now holds.
pub fn State.set_tank(edit self, name: Name, liters: Liters, contents: Oil) {
  if not @tanks.has(name) and @tanks.size() >= oil.max_tanks { fail Refusal.too_many_tanks }
  @tanks.put(name, Tank { liters, oil: contents })
}
