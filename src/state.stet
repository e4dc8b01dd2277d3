// The stored data, and the rules that every change to it has to follow.
import server/saved_state
import server/store
import ./cutter { Envelope }
import ./statements { Statement }
import ./terms { StatementId, TrayName }
import ./trays { Tray }

pub type State {
  pub trays: store.Table<TrayName, Tray> = store.Table(),
  pub open_tray: TrayName? = none,  // The one that the producer is filling.

  // These are kept for good, so that a statement that's sent in again is recognized.
  pub readonly statements: store.Table<StatementId, Statement, store.OnDisk> = store.Table(),
  pub readonly envelopes: store.Table<StatementId, Envelope, store.OnDisk> = store.Table(),
}

pub State is store.Tables

pub const database = saved_state.Database<State>.new()

pub fn State.new() -> State { State {} }

pub State is saved_state.Stored {
  // This runs after every change, and nothing is saved if a rule is broken.
  fn rules(before: State, after: State, edit tx: saved_state.Tx) {
    none_is_lost = after.statements.all_changes(before.statements, (_, was, now) => {
      was is none or now?.submission == was?.submission
    })

    tx.guard_rule("an accepted statement is never removed or replaced", none_is_lost)
  }
}

pub fn State.tray(self, name: TrayName) -> Tray {
  @trays.get(name) else panic("a tray is never removed")
}

pub fn State.edit_tray(edit self, name: TrayName, make_edit: fn(edit Tray)) {
  var tray = @tray(name)
  make_edit(edit tray)
  @trays.put(name, tray)
}

pub fn State.add_statement(edit self, take statement: Statement, take envelope: Envelope) {
  @edit_tray(statement.submission.tray, tray => tray.tally.add(statement.fate, 1))
  id = copy envelope.id
  @statements.insert(id, statement)
  @envelopes.insert(id, envelope)
}
