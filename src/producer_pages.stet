// Reads a page's content from the producer's stream.
part of producer_session

// A wrong size could put one customer's page at the end of another's. Without a checksum, that's
// only caught if no newline follows.
fn read_content(
  edit connection: listener.Connection,
  session: ProducerSession,
  bytes: Size,
  checksum: Checksum?,
) -> List<u8> {
  claim if succeeds {
    result.size == bytes and connection.consumed == old connection.consumed + result + ['\n']
  }

  wait_for_input(edit connection, session, bytes)
  content = connection.read_exact(bytes)
  if checksum is some(expected) and crc.crc32(0, content) != expected { fail Rejection.checksum }
  wait_for_input(edit connection, session, 1)
  if connection.read_exact(1) != "\n" { fail Rejection.syntax }
  content
}

// Waits until this many bytes can be read. A read alone wouldn't notice that a producer has been
// replaced partway through a page.
fn wait_for_input(edit connection: listener.Connection, session: ProducerSession, bytes: Size) {
  while connection.buffered_size() < bytes {
    timeout = connection.idle_timeout
    outcome = wait_unless_replaced(
      session,
      _ => false,
      news => connection.wait_for_more_input_or(news.key, timeout, () => news.is_due()),
    )

    if outcome is :timed_out { fail listener.EndReason.idle }
  }
}
