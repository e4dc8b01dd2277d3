// A printer's connection. The printer asks for jobs, and reports on them while it waits for more.
import server/listener
import server/rules
import server/saved_state
import ./cutter { Envelope }
import ./dealing { Dispatch }
import ./listings { listing, scrap_line }
import ./presence
import ./protocol { max_line_size }
import ./recovery { Verdict }
import ./state { database, LastSheet, PrinterSession, State }
import ./statements { Report }
import ./terms { Format, JobId, PrinterName }

// Runs until the printer jams, and returns the reply to that.
pub fn serve(edit connection: listener.Connection, name: PrinterName, capability: Format) -> Text {
  // A jam or a report is only ever the printer's own word.
  claim before save_jam(jammed, last_sheet) {
    jammed.printer == name and last protocol.parse_printer_line returned :jam(last_sheet)
  }

  claim before save_report(reporter, job, report) {
    reporter.printer == name and last protocol.parse_printer_line returned :report(job, report)
  }

  // It's only told that it may mail an envelope once that's on disk.
  claim before listener.Connection.send(_, reply) {
    if reply.starts_with("OK SEALED") {
      last save_report(_, job, _) returned :sealed and reply == "OK SEALED {job}\n"
    }
  }

  // Whatever it's sent is a reply, or else exactly the job that was last dealt to it.
  claim before listener.Connection.send(_, bytes) {
    bytes.starts_with("OK")
      or bytes == "PONG\n"
      or (last save_next_job(dealt_to) returned some(dispatch)
        and dealt_to.printer == name
        and bytes == job_bytes(dispatch))
  }

  claim if succeeds { result.starts_with("OK JAM") }

  attendance = presence.arrive(name)
  session = attendance.session
  database.change(rules.no_caller(), (state, tx) => {
    tx.allow_when_full()
    recovery.sign_in(edit state, session, capability)
  })

  connection.send("OK\n")

  var jobs_wanted = 0
  loop {
    connection.mark_idle()
    news = database.watch(state => has_news(state, session, jobs_wanted))
    line = connection.read_line_or(max_line_size, news.key, () => news.is_due()) else {
      _ = dealing.printer_for(database.state(), session)  // This fails if it's been replaced.
      if jobs_wanted > 0 and send_next_job(edit connection, session) { jobs_wanted -= 1 }
      continue
    }

    match protocol.parse_printer_line(line) {
      :next => jobs_wanted += 1
      :report(job, report) => connection.send(verdict_reply(job, save_report(session, job, report)))
      :jam(last_sheet) => return save_jam(session, last_sheet)
      :ping => connection.send("PONG\n")
    }
  }
}

fn has_news(state: State, session: PrinterSession, jobs_wanted: Int) -> Bool {
  printer = dealing.printer_for(state, session) catch _ { return true }
  jobs_wanted > 0 and dealing.ready_tray(state, printer) is not none
}

// Returns false if there's none to send.
fn send_next_job(edit connection: listener.Connection, session: PrinterSession) -> Bool {
  // A job is on disk before any of it is sent, so a crash can't hide that it may have been printed.
  claim before send_job(_, sent) { save_next_job(_) returned some(sent) }
  claim send_job.calls.size <= 1
  claim listener.Connection.send.calls.size <= 1

  dispatch = save_next_job(session) else return false
  send_job(edit connection, dispatch)
  true
}

fn save_next_job(session: PrinterSession) -> Dispatch? {
  claim if succeeds {
    any saved_state.Database<State>.change<Dispatch?>(_, _) returned saved { saved == result }
  }

  claim if succeeds { dealing.deal(_, session) returned result }

  database.change(rules.no_caller(), (state, tx) => {
    tx.allow_when_full()  // Printing is what makes room.
    dealing.deal(edit state, session)
  })
}

fn send_job(edit connection: listener.Connection, dispatch: Dispatch) {
  // The whole job goes in one piece, so nothing can come between its pages.
  claim before listener.Connection.send(_, bytes) { bytes == job_bytes(dispatch) }
  claim listener.Connection.send.calls.size <= 1
  claim if succeeds { listener.Connection.send called }

  connection.send(job_message(dispatch))
}

// A job as PROTOCOL.md has it. Every page is labeled as this statement's, and they count up from 1.
spec fn job_bytes(dispatch: Dispatch) -> [u8] {
  Dispatch { job, tray, position, envelope } = dispatch
  "JOB {job} {tray} {position} {envelope.id} {envelope.sheets}\n".bytes
    + first_pages(envelope, envelope.sheets)
}

spec fn first_pages(envelope: Envelope, count: Int) -> [u8] {
  if not (1 <= count <= envelope.pages.size) { return [] }
  content = envelope.pages[count - 1].content
  first_pages(envelope, count - 1)
    + "PAGE {envelope.id} {count} {envelope.sheets} {content.size}\n".bytes
    + content
    + ['\n']
}

fn job_message(dispatch: Dispatch) -> List<u8> {
  claim result == job_bytes(dispatch)

  Dispatch { job, tray, position, envelope } = dispatch
  var message = concat(["JOB {job} {tray} {position} {envelope.id} {envelope.sheets}\n"])
  spec heading = message
  for at, page in envelope.pages {
    invariant message == heading + first_pages(envelope, at)

    label = page.label
    message.extend("PAGE {label.statement} {label.number} {label.total} {page.content.size}\n")
    message.extend(page.content)
    message.push('\n')
  }

  message
}

fn verdict_reply(job: JobId, verdict: Verdict) -> Text {
  match verdict {
    :sealed => "OK SEALED {job}\n"
    :held => "OK HELD {job}\n"
    :written_off(scrap) => listing("OK VOID {job}", [scrap_line(scrap)])
  }
}

fn save_report(session: PrinterSession, job: JobId, report: Report) -> Verdict {
  claim if succeeds {
    saved_state.Database<State>.change<Verdict>(_, _) returned result
      and recovery.record_report(_, session, job, report) returned result
  }

  database.change(rules.no_caller(), (state, tx) => {
    tx.allow_when_full()
    recovery.record_report(edit state, session, job, report)
  })
}

// Returns the reply.
fn save_jam(session: PrinterSession, last_sheet: LastSheet?) -> Text {
  claim before recovery.record_jam(_, jammed, given) { jammed == session and given == last_sheet }

  spoiled = database.change(rules.no_caller(), (state, tx) => {
    tx.allow_when_full()
    tx.log_after_commit("printer {session.printer} has jammed")
    recovery.record_jam(edit state, session, last_sheet)
  })

  listing("OK JAM", spoiled.map(scrap_line))
}
