// A finished tray's manifest is sent on each of the producer's connections until it's acknowledged.
import ./listings { listing, tray_contents }
import ./rejection { Rejection }
import ./state { State }
import ./terms { TrayName }

pub data Manifest { serial: Int, text: Text }

// The first unacknowledged tray to finish after the one with this serial number.
pub fn next_finished(state: State, serial: Int) -> TrayName? {
  state.trays.all_by(it => it.finished).after(serial).limit(1).keys().first()
}

pub fn next_manifest(state: State, last_serial: Int) -> Manifest? {
  name = try next_finished(state, last_serial)
  :finished(serial) = state.tray(name).stage else panic("the index has only finished trays")
  Manifest { serial, text: listing("MANIFEST {name}", tray_contents(state, name)) }
}

pub fn acknowledge(edit state: State, name: TrayName) {
  if state.trays.get(name)?.stage is not some(:finished(_) | :acknowledged) {
    fail Rejection.unfinished
  }

  state.edit_tray(name, tray => { tray.stage = :acknowledged })
}
