// Parses the lines that callers send.
import ./cutter { Label }
import ./operations { Command, Query }
import ./rejection { Rejection }
import ./state { LastSheet }
import ./statements { Report }
import ./stops { kind_named, Target }
import ./terms { Checksum, Format, JobId, Name, Sheets, TrayName }

pub const max_line_size = 1_024

// The first line on every connection.
pub type Greeting =
  | producer(token: Text)
  | printer(token: Text, capability: Format)
  | operator(token: Text)

pub type ProducerLine =
  | tray(name: TrayName, needs: Format)
  | page(label: Label, bytes: Size, checksum: Checksum?)  // Its bytes and a newline come next.
  | end(count: Size)
  | acknowledge(TrayName)
  | ping

pub type PrinterLine = next | report(JobId, Report) | jam(LastSheet?) | ping

pub type OperatorLine = query(Query) | command(Command) | stop(Target) | resume(Target) | ping

pub fn parse_greeting(line: [u8]) -> Greeting {
  match words(line)[..] {
    ["PRODUCER", token] => :producer(token)
    ["PRINTER", token, stock, sheets] => :printer(token, parse_format(stock, sheets))
    ["OPERATOR", token] => :operator(token)
    else => fail Rejection.syntax
  }
}

pub fn parse_producer_line(line: [u8]) -> ProducerLine {
  match words(line)[..] {
    ["TRAY", name, stock, sheets] => :tray(parse_name(name), parse_format(stock, sheets))
    ["PAGE", id, number, total, bytes] => {
      :page(parse_label(id, number, total), parse_number(bytes), none)
    }
    ["PAGE", id, number, total, bytes, checksum] => {
      :page(parse_label(id, number, total), parse_number(bytes), parse_checksum(checksum))
    }
    ["END", count] => :end(parse_number(count))
    ["ACK", tray] => :acknowledge(parse_name(tray))
    ["PING"] => :ping
    else => fail Rejection.syntax
  }
}

pub fn parse_printer_line(line: [u8]) -> PrinterLine {
  match words(line)[..] {
    ["NEXT"] => :next
    ["SEALED", job] => :report(parse_number(job), :sealed)
    ["UNSURE", job] => :report(parse_number(job), :unsure)
    ["JAM"] => :jam(none)
    ["JAM", job, sheet] => :jam(LastSheet { job: parse_number(job), sheet: parse_number(sheet) })
    ["PING"] => :ping
    else => fail Rejection.syntax
  }
}

pub fn parse_operator_line(line: [u8]) -> OperatorLine {
  match words(line)[..] {
    ["PRINTERS"] => :query(:printers)
    ["TRAYS"] => :query(:trays(none))
    ["TRAYS", after] => :query(:trays(parse_name(after)))
    ["HELD"] => :query(:held(none))
    ["HELD", after] => :query(:held(parse_number(after)))
    ["SCRAP"] => :query(:scrap(none))
    ["SCRAP", after] => :query(:scrap(parse_number(after)))
    ["STOPS"] => :query(:stops(none))
    ["STOPS", kind, name] => :query(:stops(parse_target(kind, name)))
    ["TRAY", name] => :query(:tray(parse_name(name)))
    ["STATEMENT", id] => :query(:statement(parse_name(id)))
    ["FOUND", job] => :command(:found(parse_number(job)))
    ["REPRINT", job] => :command(:reprint(parse_number(job)))
    ["WITHDRAW", id] => :command(:withdraw(parse_name(id)))
    ["DESTROYED", job] => :command(:destroyed(parse_number(job), none))
    ["DESTROYED", job, sheets] => :command(:destroyed(parse_number(job), parse_sheets(sheets)))
    ["STOP", kind, name] => :stop(parse_target(kind, name))
    ["RESUME", kind, name] => :resume(parse_target(kind, name))
    ["PING"] => :ping
    else => fail Rejection.syntax
  }
}

fn words(line: [u8]) -> List<Str> {
  text = line.utf8() else fail Rejection.syntax
  text.words().list()
}

fn parse_name(word: Str) -> Name { Name.of(word) else fail Rejection.bad }

fn parse_number(word: Str) -> Size {
  Size.of(word.parse_digits(10) else fail Rejection.bad) else fail Rejection.bad
}

fn parse_sheets(word: Str) -> Sheets { Sheets.of(parse_number(word)) else fail Rejection.bad }

fn parse_checksum(word: Str) -> Checksum {
  if word.size != 8 { fail Rejection.bad }
  u32(word.parse_digits(16) else fail Rejection.bad)
}

fn parse_label(id: Str, number: Str, total: Str) -> Label {
  Label { statement: parse_name(id), number: parse_sheets(number), total: parse_sheets(total) }
}

fn parse_format(stock: Str, sheets: Str) -> Format {
  Format { stock: parse_name(stock), sheets: parse_sheets(sheets) }
}

fn parse_target(word: Str, name: Str) -> Target {
  kind = kind_named(word) else fail Rejection.syntax
  Target { kind, name: parse_name(name) }
}
