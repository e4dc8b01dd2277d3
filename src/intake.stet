// What the producer does to the state. Each step is safe to repeat, so a producer that has lost its
// place can send any part of its run again.
import ./rejection { Rejection }
import ./state { State }
import ./terms { Format, TrayName }
import ./trays { Tray }

// Only one tray is open at a time. A printer stays with an open tray, so with two, the producer
// could wait for room in one while the only printer waits for more of the other.
pub fn open_tray(edit state: State, name: TrayName, needs: Format) {
  if state.trays.get(name) is some(tray) {
    if tray.needs != needs { fail Rejection.conflict }
    return
  }

  if state.open_tray is not none { fail Rejection.tray_open }
  state.trays.insert(name, Tray { number: state.trays.size() + 1, needs })
  state.open_tray = name
}
