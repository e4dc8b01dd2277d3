// A printer's connection. The printer asks for jobs, and reports on them while it waits for more.
import server/listener
import server/rules
import server/saved_state
import ./dealing { Dispatch }
import ./listings { listing, scrap_line }
import ./presence
import ./protocol { max_line_size }
import ./recovery { Verdict }
import ./state { database, LastSheet, Session, State }
import ./statements { Report }
import ./terms { Format, JobId, PrinterName }

pub fn serve(edit connection: listener.Connection, name: PrinterName, capability: Format) {
  // A jam or a report is only ever the printer's own word.
  claim before save_jam(_, stop) { last protocol.parse_printer_line returned :jam(stop) }
  claim before save_report(_, job, report) {
    last protocol.parse_printer_line returned :report(job, report)
  }

  // It's only told that it may mail an envelope once that's on disk.
  claim before listener.Connection.send(_, reply) {
    if reply.starts_with("OK SEALED") {
      last save_report(_, job, _) returned :sealed and reply == "OK SEALED {job}\n"
    }
  }

  attendance = presence.arrive(name)
  session = attendance.session
  database.change(rules.no_caller(), (state, tx) => {
    tx.allow_when_full()
    recovery.sign_in(edit state, session, capability)
  })

  connection.send("OK\n")

  var jobs_wanted = 0
  loop {
    connection.mark_idle()
    news = database.watch(state => has_news(state, session, jobs_wanted))
    line = connection.read_line_or(max_line_size, news.key, () => news.is_due()) else {
      _ = dealing.printer_for(database.state(), session)  // This fails if it's been replaced.
      if jobs_wanted > 0 and send_next_job(edit connection, session) { jobs_wanted -= 1 }
      continue
    }

    match protocol.parse_printer_line(line) {
      :next => jobs_wanted += 1
      :report(job, report) => connection.send(verdict_reply(job, save_report(session, job, report)))
      :jam(last) => return connection.send(save_jam(session, last))
      :ping => connection.send("PONG\n")
    }
  }
}

fn has_news(state: State, session: Session, jobs_wanted: Int) -> Bool {
  printer = dealing.printer_for(state, session) catch _ { return true }
  jobs_wanted > 0 and dealing.ready_tray(state, printer) is not none
}

// Returns false if there's none to send.
fn send_next_job(edit connection: listener.Connection, session: Session) -> Bool {
  // A job is on disk before any of it is sent, so a crash can't hide that it may have been printed.
  claim before send_job(_, sent) { save_next_job(_) returned some(sent) }
  claim send_job.calls.size <= 1

  dispatch = save_next_job(session) else return false
  send_job(edit connection, dispatch)
  true
}

fn save_next_job(session: Session) -> Dispatch? {
  claim if succeeds {
    any saved_state.Database<State>.change<Dispatch?>(_, _) returned saved { saved == result }
  }

  database.change(rules.no_caller(), (state, tx) => {
    tx.allow_when_full()  // Printing is what makes room.
    dealing.deal(edit state, session)
  })
}

fn send_job(edit connection: listener.Connection, dispatch: Dispatch) {
  Dispatch { job, tray, position, envelope } = dispatch
  var message = concat(["JOB {job} {tray} {position} {envelope.id} {envelope.sheets}\n"])
  for page in envelope.pages {
    label = page.label
    message.extend("PAGE {label.statement} {label.number} {label.total} {page.content.size}\n")
    message.extend(page.content)
    message.push('\n')
  }

  connection.send(message)
}

fn verdict_reply(job: JobId, verdict: Verdict) -> Text {
  match verdict {
    :sealed => "OK SEALED {job}\n"
    :held => "OK HELD {job}\n"
    :written_off(scrap) => listing("OK VOID {job}", [scrap_line(scrap)])
  }
}

fn save_report(session: Session, job: JobId, report: Report) -> Verdict {
  claim if succeeds {
    saved_state.Database<State>.change<Verdict>(_, _) returned result
      and recovery.record_report(_, session, job, report) returned result
  }

  database.change(rules.no_caller(), (state, tx) => {
    tx.allow_when_full()
    recovery.record_report(edit state, session, job, report)
  })
}

// Returns the reply.
fn save_jam(session: Session, last: LastSheet?) -> Text {
  spoiled = database.change(rules.no_caller(), (state, tx) => {
    tx.allow_when_full()
    tx.log_after_commit("printer {session.printer} has jammed")
    recovery.record_jam(edit state, session, last)
  })

  listing("OK JAM", spoiled.map(scrap_line))
}
