import system { FakeDisk }
import server/saved_state
import server/saved_state_disk
import ./fixtures { add_mixed_tray, fill }
import ./rejection { Rejection }
import ./state { State }
import ./terms { TrayName }

with Fs, Disk, FileInfo, FileControl = FakeDisk.new()

fn save(make_edit: fn(edit State) fails Rejection) {
  database.change(rules.no_caller(), (state, _) => make_edit(edit state))
}

test "every free, ended tray that an earlier build saved is measured, and only once" {
  with saved_state.Store = saved_state_disk.open_in(database, "data") {
    for sheets in 1..=5 {
      name: TrayName = "t{sheets}"
      save(state => fill(edit state, name, [], sheets: 9))
      save(state => add_mixed_tray(edit state, name, [("s{sheets}", sheets)]))
      save(state => {
        _ = state.trays.update(name, tray => { tray.thickest_left = none })
      })
    }

    save(state => fill(edit state, "unended", []))
    save(state => fill(edit state, "unended", ["ann"]))
    expect database.state().unmeasured_trays().size == 5

    measure_old_trays(batch_size: 2)
    expect database.state().trays.all().values().map(tray => tray.thickest_left)
      == [1, 2, 3, 4, 5, none]
    expect database.state().unmeasured_trays() == []
  }
}
