// The producer's connection. Each step is confirmed only once it's on disk.
part producer_sign_in, producer_pages, producer_notices

import crc
import uuid
import server/listener
import server/rules
import server/saved_state
import server/store
import ./cutter { Cutter, Envelope, Page }
import ./intake { Receipt }
import ./manifests
import ./protocol { max_line_size, ProducerLine }
import ./rejection { Rejection }
import ./state { database, ProducerSession, State }
import ./terms { Checksum, TrayName }

pub data Policy { buffer_bytes: Size, require_checksums: Bool }

type Producer {
  session: ProducerSession,
  policy: Policy,
  stream: Cutter = Cutter(),
  tray: TrayName? = none,  // The one that its pages are for.
  last_manifest: Int = 0,  // The serial number of the latest that this connection was sent.
}

pub fn serve(edit connection: listener.Connection, policy: Policy) -> never {
  // A statement is only confirmed once a change that took it has been saved.
  claim before listener.Connection.send(_, reply) {
    if reply.starts_with("OK STATEMENT") {
      last save_statement(_, _, envelope, _) returned :accepted
        and reply == "OK STATEMENT {envelope.id}\n"
    }
  }

  claim before listener.Connection.send(_, reply) {
    if reply.starts_with("OK DUPLICATE") {
      last save_statement(_, _, envelope, _) returned :duplicate
        and reply == "OK DUPLICATE {envelope.id}\n"
    }
  }

  // What's saved is what was cut from the stream.
  claim before save_statement(_, _, envelope, _) {
    last Cutter.add returned some(whole) and identical(whole, envelope)
  }

  // Each line is handled as it was parsed, and by this policy, so no check is dropped on the way.
  claim before Producer.handle(handler, _, line) {
    handler.policy == policy and last protocol.parse_producer_line returned line
  }

  // It signs in once, before its OK, and makes every other change as that session.
  claim sign_in.calls.size <= 1
  claim before listener.Connection.send(_, _) { sign_in() returned _ }
  claim before Producer.handle(handler, _, _) { sign_in() returned handler.session }
  claim never uses saved_state.Database.change except [sign_in, save]

  var producer = Producer { session: sign_in(), policy }
  connection.send("OK\n")
  loop {
    producer.send_manifests(edit connection)
    connection.mark_idle()
    input = wait_unless_replaced(
      producer.session,
      state => producer.is_owed_manifest(state),
      news => connection.read_line_or(max_line_size, news.key, () => news.is_due()),
    )

    if input is some(line) {
      producer.handle(edit connection, protocol.parse_producer_line(line))
    }
  }
}

fn Producer.handle(edit self, edit connection: listener.Connection, line: ProducerLine) {
  // A producer that has been replaced changes nothing.
  claim before intake.open_tray(state, _, _) { state.is_producer((old self).session) }
  claim before intake.submit(state, _, _, _) { state.is_producer((old self).session) }
  claim before intake.end_tray(state, _, _) { state.is_producer((old self).session) }
  claim before manifests.acknowledge(state, _) { state.is_producer((old self).session) }

  // A page is its line's label, and the bytes that came next.
  claim before Cutter.add(_, page) {
    line is :page(label, size, _)
      and page.label == label
      and last read_content(_, _, size, _) returned page.content
  }

  // No page whose checksum is wrong goes into an envelope, nor one that lacks a required checksum.
  claim before Cutter.add(_, page) {
    if line is :page(_, _, some(checksum)) {
      crc.crc32(0, page.content) == checksum
    } else {
      not (old self).policy.require_checksums
    }
  }

  match line {
    :tray(_, _) | :end(_) if not @stream.is_between_statements() => fail Rejection.order
    :tray(name, needs) => {
      save(@session, state => intake.open_tray(edit state, name, needs))
      @tray = name
      connection.send("OK TRAY {name}\n")
    }
    :page(label, bytes, checksum) => {
      tray = @tray else fail Rejection.no_tray
      if not @stream.has_room_for(bytes) { fail Rejection.too_large }
      if checksum is none and @policy.require_checksums { fail Rejection.checksum }
      page = Page { label, content: read_content(edit connection, @session, bytes, checksum) }
      if @stream.add(page) is some(envelope) { @submit(edit connection, tray, envelope) }
    }
    :end(count) => {
      tray = @tray.take() else fail Rejection.no_tray
      save(@session, state => intake.end_tray(edit state, tray, count))
      connection.send("OK END {tray}\n")
    }
    :acknowledge(tray) => {
      save(@session, state => manifests.acknowledge(edit state, tray))
      connection.send("OK ACK {tray}\n")
    }
    :ping => connection.send("PONG\n")
  }
}

fn Producer.submit(
  edit self,
  edit connection: listener.Connection,
  tray: TrayName,
  envelope: Envelope,
) {
  loop {
    match save_statement(@session, tray, envelope, @policy.buffer_bytes) {
      :accepted => return connection.send("OK STATEMENT {envelope.id}\n")
      :duplicate => return connection.send("OK DUPLICATE {envelope.id}\n")
      :no_room => @wait_for_room(edit connection, tray, envelope)
    }
  }
}

fn save_statement(
  session: ProducerSession,
  tray: TrayName,
  envelope: Envelope,
  buffer_bytes: Size,
) -> Receipt {
  claim if succeeds {
    saved_state.Database<State>.change<Receipt>(_, _) returned result
      and any intake.submit(_, name, given, _) returned receipt {
        name == tray and identical(given, envelope) and receipt == result
      }
  }

  save(session, state => intake.submit(edit state, tray, envelope, buffer_bytes))
}
