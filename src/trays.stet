// One postal tray.
import server/store
import ./statements { Statement }
import ./terms { Format, PrinterName, Sheets }

pub type Stage =
  | open
  | ended          // The producer has sent all of its statements.
  | finished(Int)  // They're all sealed or withdrawn. Trays count from 1 as they finish.
  | acknowledged   // The producer has its manifest.

// How many of a tray's statements have each fate.
pub data Tally {
  waiting: Size = 0,
  printing: Size = 0,
  held: Size = 0,
  sealed: Size = 0,
  withdrawn: Size = 0,
  stopped: Size = 0,  // Those of the waiting that are stopped.
}

pub Tally is store.Row { stopped as "passed_over" }

pub fn Tally.add(edit self, statement: Statement, change: Int) {
  match statement.fate {
    :waiting => {
      @waiting += change
      if statement.is_stopped { @stopped += change }
    }
    :printing(_) => @printing += change
    :held(_) | :disputed(_) => @held += change
    :sealed(_) => @sealed += change
    :withdrawn => @withdrawn += change
  }
}

pub fn Tally.total(self) -> Size { @waiting + @printing + @held + @sealed + @withdrawn }

pub data Tray {
  number: Int,    // Trays are numbered from 1, in the order that they were opened.
  needs: Format,  // Its stock, and the thickest envelope that it may hold.
  stage: Stage = :open,
  tally: Tally = Tally {},
  printer: PrinterName? = none,   // No other printer is sent any of it.
  is_stopped: Bool = false,       // It has a stop. An index can only go by what's in the row.
  thickest_left: Sheets? = none,  // Of the statements that can be dealt, while it's left over.
}

// Whether any of it can be dealt now.
pub fn Tray.is_ready(self) -> Bool { not @is_stopped and @tally.waiting > @tally.stopped }

// Whether it's ended, and needs a printer for what's left of it.
pub fn Tray.is_left_over(self) -> Bool { @stage is :ended and @printer is none and @is_ready() }

// The thickness that a printer has to be able to fill to start on it.
pub fn Tray.sheets_to_start(self) -> Sheets {
  if @stage is :ended and @thickest_left is some(sheets) { sheets } else { @needs.sheets }
}

// Whether its printer should stay with it, so that no other tray's envelopes land among its own.
pub fn Tray.has_more_to_come(self) -> Bool { @is_ready() or (@stage is :open and not @is_stopped) }

pub fn Tray.is_complete(self) -> Bool {
  @stage is not :open and @tally.sealed + @tally.withdrawn == @tally.total()
}
