// The names and numbers that the protocol uses. Each one's range is part of its type, so it's
// checked once, where it's read.

pub const max_sheets = 1_000
pub const max_statement_bytes = 16 << 20
pub const max_tray_size = 10_000

// The thickness of an envelope, or the number of one of its sheets.
pub type Sheets = Int where 1 <= it <= max_sheets

// Each sending of a statement is a job, with a number of its own. Jobs count from 1.
pub type JobId = Size

// The CRC-32 of a page's content, as in gzip.
pub type Checksum = u32

pub type Name = Text where is_name(it)
pub type TrayName = Name
pub type StatementId = Name
pub type Stock = Name
pub type PrinterName = Name
pub type Person = Name

fn is_name(text: Str) -> Bool {
  1 <= text.size <= 64
    and text.bytes.all(c => c is 'a'..='z' | 'A'..='Z' | '0'..='9' | '-' | '_' | '.')
}

// A paper stock and a thickness: what a printer can do at most, or what a piece of work needs.
pub data Format { stock: Stock, sheets: Sheets }

pub fn Format.covers(self, needs: Format) -> Bool {
  @stock == needs.stock and @sheets >= needs.sheets
}
