// Cuts the producer's stream of pages into statements.
must not panic

import server/store
import ./rejection { Rejection }
import ./terms { max_statement_bytes, Sheets, StatementId }

// Whose page it is, and where it belongs, as in "page 2 of 3".
pub data Label { statement: StatementId, number: Sheets, total: Sheets }

// The relay doesn't look inside `content`.
pub data Page { label: Label, content: List<u8> }

// Whether these are the first pages of one statement, in order.
spec fn begins_statement(pages: [Page], id: StatementId, total: Int) -> Bool {
  every at, page in pages {
    page.label.statement == id and page.label.total == total and page.label.number == at + 1
  }
}

// All of one statement's pages, in order, and nobody else's. Only a Cutter can make one.
pub type Envelope {
  pub readonly id: StatementId,
  pub readonly sheets: Sheets,
  pub readonly bytes: Size,
  pub readonly pages: List<Page>,
}
  claim @pages.size == @sheets and begins_statement(@pages, @id, @sheets)

pub Envelope is store.Row, Equal

// Keeps the pages of the statement that's arriving.
pub type Cutter { pub readonly pages: List<Page> = [], bytes: Size = 0 }
  claim if @pages.size > 0 {
    @pages.size < @pages[0].label.total
      and begins_statement(@pages, @pages[0].label.statement, @pages[0].label.total)
  }

pub fn Cutter.new() -> Cutter { Cutter {} }

pub fn Cutter.is_between_statements(self) -> Bool { @pages.is_empty() }

pub fn Cutter.has_room_for(self, bytes: Size) -> Bool { @bytes + bytes <= max_statement_bytes }

fn Cutter.expects(self, label: Label) -> Bool {
  last = @pages.last() else return label.number == 1
  label.statement == last.label.statement
    and label.total == last.label.total
    and label.number == last.label.number + 1
}

// Returns the whole statement if this is its last page.
pub fn Cutter.add(edit self, take page: Page) -> Envelope? {
  claim succeeds == (old @expects(page.label) and old @has_room_for(page.content.size))

  // The cut comes right after a last page, and no page is lost or changed on either side of it.
  claim if succeeds {
    (result is not none) == (page.label.number == page.label.total)
  }

  claim if succeeds and result is none { @pages == old @pages + [page] }
  claim if succeeds and result is some(envelope) {
    envelope.pages == old @pages + [page] and @pages.is_empty()
  }

  label = page.label
  if not @expects(label) { fail Rejection.order }
  if not @has_room_for(page.content.size) { fail Rejection.too_large }
  @bytes += page.content.size
  @pages.push(page)
  if label.number < label.total { return none }

  Envelope {
    id: label.statement,
    sheets: label.total,
    bytes: replace(edit @bytes, 0),
    pages: replace(edit @pages, []),
  }
}
