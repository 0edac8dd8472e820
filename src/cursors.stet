// A session's open cursors, by name.
import cores
import ./cursor { Cursor }
import ./draft { Draft }
import ./plan { Plan }
import ./protocol { FetchCount, Subject }
import ./refusal { Refusal }
import ./row { Row }
import ./seen { Seen }
import ./units { Name }

const max_cursors = 16

pub type Cursors { by_name: Map<Name, OpenCursor> = Map() }

// `conflict_count` is the session's when the cursor was declared.
type OpenCursor { cursor: Cursor, conflict_count: Int }

pub fn Cursors.new() -> Cursors { Cursors {} }

pub fn Cursors.declare(
  edit self,
  name: Name,
  subject: Subject,
  draft: Draft,
  committed: Plan,
  conflict_count: Int,
) {
  if not @by_name.has(name) and @by_name.size >= max_cursors {
    fail Refusal.full(max_cursors, "cursors")
  }

  // In a large plan this takes a while, and other stewards are served meanwhile.
  cursor = cores.compute(() => Cursor(subject, draft, committed)) else fail Refusal.canceled
  @by_name[name] = OpenCursor { cursor, conflict_count }
}

// Whether these are the rows that the named cursor has gone on to give.
pub spec fn Cursors.has_fetched(
  self,
  earlier: Cursors,
  name: Name,
  rows: [Row],
  count: Int,
) -> Bool {
  earlier.by_name.get(name) is some(before)
    and @by_name.get(name) is some(after)
    and after.cursor.has_fetched(before.cursor, rows, count)
}

// Returns the cursor's next rows, and notes that the steward has seen them.
pub fn Cursors.fetch(edit self, name: Name, count: FetchCount, edit seen: Seen) -> List<Row> {
  claim if succeeds { @has_fetched(old self, name, result, count) }
  claim seen.size() <= (old seen).size() + count and seen.has_forgotten_nothing(old seen)

  edit open = @by_name.get(name) else fail Refusal.missing("cursor", name)
  rows = open.cursor.fetch(count)
  for row in rows { seen.note_row(row, open.conflict_count) }
  rows
}

pub fn Cursors.close(edit self, name: Name) {
  _ = @by_name.swap_remove(name) else fail Refusal.missing("cursor", name)
}
