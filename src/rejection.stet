// Why a line was rejected. The caller gets "ERR" and the case's name.
pub type Rejection =
  | syntax      // It isn't one of this caller's commands, or has the wrong number of words.
  | bad         // A name or a number is malformed or out of range.
  | denied      // The token is wrong.
  | throttled   // This address has tried too many wrong tokens.
  | conflict    // That name was used before for something different.
  | tray_open   // Another tray has yet to be ended.
  | order       // A page is missing, repeated, out of order or among another statement's.
  | too_large   // The statement has too many bytes.
  | checksum    // The page doesn't match its checksum, or lacks one that's required.
  | not_held    // The statement isn't waiting for that decision.
  | not_scrap   // The job is printing, held or sealed, so it may be mailed.
  | no_tray     // This connection hasn't named a tray.
  | ended       // The tray has been ended, and this statement wasn't in it.
  | tray_full   // The tray has too many statements.
  | count       // That isn't the tray's number of statements, or the scrap entry's of sheets.
  | too_thick   // The statement has more sheets than its tray declared.
  | replaced    // This printer or producer has signed in again on another connection.
  | no_job      // There's no such job, or it's another printer's.
  | unfinished  // The tray has no manifest yet.
  | finished    // The statement is sealed or withdrawn, or the tray is finished.
  | missing     // There's no such tray, statement or printer.
