// What the producer does to the state. Each step is safe to repeat, so a producer that has lost its
// place can send any part of its run again.
import sha256
import ./cutter { Envelope }
import ./dealing
import ./rejection { Rejection }
import ./state { State }
import ./statements { Statement, Submission }
import ./terms { Format, max_tray_size, TrayName }
import ./trays { Tray }

// Only one tray is open at a time. A printer stays with an open tray, so with two, the producer
// could wait for room in one while the only printer waits for more of the other.
pub fn open_tray(edit state: State, name: TrayName, needs: Format) {
  if state.trays.get(name) is some(tray) {
    if tray.needs != needs { fail Rejection.conflict }
    return
  }

  if state.open_tray is not none { fail Rejection.tray_open }
  is_stopped = state.is_stopped(:tray, name)
  state.trays.insert(name, Tray { number: state.trays.size() + 1, needs, is_stopped })
  state.open_tray = name
}

// A statement that a printer is waiting for always has room. Otherwise a buffer that's full of work
// for another printer, or for after this tray, would stop the run.
pub fn has_room(state: State, tray: TrayName, bytes: Size, buffer_bytes: Size) -> Bool {
  state.buffered_bytes() + bytes <= buffer_bytes or dealing.is_awaited(state, tray)
}

pub type Receipt = accepted | duplicate | no_room

pub fn submit(
  edit state: State,
  name: TrayName,
  envelope: Envelope,
  buffer_bytes: Size,
) -> Receipt {
  // What's accepted is kept, in this tray, with just these pages.
  claim if succeeds and result is :accepted {
    (old state).statements.row(envelope.id) is none
      and state.statements.row(envelope.id)?.submission.tray == name
      and state.kept_pages(envelope.id) is some(kept)
      and identical(kept, envelope)
  }

  claim if succeeds and result is :duplicate {
    (old state).statements.row(envelope.id) is some(earlier)
      and earlier.submission.tray == name
      and earlier.submission.needs.sheets == envelope.sheets
  }

  claim if fails or result is not :accepted { identical(state, old state) }

  // A new statement that fits an open tray is never refused, though it may have to wait.
  claim if (old state).trays.row(name) is some(open)
      and open.stage is :open
      and open.tally.total() < max_tray_size
      and envelope.sheets <= open.needs.sheets
      and (old state).statements.row(envelope.id) is none {
    succeeds and result is :accepted | :no_room
  }

  tray = state.tray(name)
  submission = Submission {
    tray: name,
    needs: Format { stock: tray.needs.stock, sheets: envelope.sheets },
    bytes: envelope.bytes,
    digest: digest(envelope),
  }

  if state.statements.get(envelope.id) is some(earlier) {
    if earlier.submission != submission { fail Rejection.conflict }
    return :duplicate
  }

  if tray.stage is not :open { fail Rejection.ended }
  if not tray.needs.covers(submission.needs) { fail Rejection.too_thick }
  if tray.tally.total() >= max_tray_size { fail Rejection.tray_full }
  if not has_room(state, name, envelope.bytes, buffer_bytes) { return :no_room }
  state.add_statement(Statement(submission, tray.tally.total() + 1), envelope)
  :accepted
}

fn digest(envelope: Envelope) -> [u8; 32] {
  var hash = sha256.Sha256()
  for page in envelope.pages {
    hash.add(u64(page.content.size).be_bytes())
    hash.add(page.content)
  }

  hash.digest()
}

// The count catches a producer that reconnected and carried on from the wrong place.
pub fn end_tray(edit state: State, name: TrayName, count: Size) {
  tray = state.tray(name)
  if tray.tally.total() != count { fail Rejection.count }
  if tray.stage is not :open { return }
  state.edit_tray(name, it => { it.stage = :ended })
  state.open_tray = none
}
