// The stored data, and the rules that every change to it has to follow.
import server/saved_state
import server/store
import ./terms { TrayName }
import ./trays { Tray }

pub type State {
  pub trays: store.Table<TrayName, Tray> = store.Table(),
  pub open_tray: TrayName? = none,  // The one that the producer is filling.
}

pub State is store.Tables

pub const database = saved_state.Database<State>.new()

pub State is saved_state.Stored {
  fn rules(_before: State, _after: State, edit _tx: saved_state.Tx) {}
}
