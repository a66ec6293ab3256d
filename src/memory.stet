// Rations memory, so that the commands that have to work still do, whatever data and queries there
// are. `saving.needs_of` says what each command needs.
import runtime
import semaphore { Semaphore, with_permit }
import tasks
import server/config
import server/listener
import ./protocol { Query }
import ./replies { refusal }
import ./state { database, max_stories }

// LIFT and PURGE need up to 11 MB to work out the largest page, and are killed if they can't have
// it.
const spare_memory = 12 << 20

const quick_query_memory = 4 << 20
const largest_page_memory = 12 << 20  // besides what it needs for each story
const page_memory_per_story = 6_000   // WHY holds three copies of each story.
const purge_memory_per_story = 400    // The store holds each removal until the change is saved.
const max_purged_when_short = 1_000

// Whatever may need the spare memory holds this, so a command waits for any query that's using it.
pub shared port Spare = Semaphore

// Queries share one core, so they lose nothing by taking turns, and then need the memory of only
// one. Pages have their own line, so that the quick queries don't wait behind them.
pub shared port PageTurn = Semaphore
pub shared port QuickTurn = Semaphore

// ## Commands

// Returns true if the desk's data can grow by this much, and leave the spare memory free.
pub fn has_room(bytes: Int = 0) -> Bool { config.has_memory_for_growth(spare_memory + bytes) }

// Returns how many stories a PURGE that starts now may remove.
pub fn purge_limit() -> Size {
  bytes = database.state().stories.size() * purge_memory_per_story
  if has_room(bytes) { max_stories } else { max_purged_when_short }
}

// ## Queries

// Waits for the query's turn and its memory, and then sends what `answer` returns.
pub fn send_in_turn<E>(
  edit connection: listener.Connection,
  query: Query,
  answer: fn() -> Text fails E,
) {
  connection.flush()  // Earlier replies mustn't wait for this one.
  if query is not :page(_, _) | :why(_, _, _) {
    return take_turn(edit connection, QuickTurn, quick_query_memory, 30s, answer)
  }

  story_memory = database.state().stories.size() * page_memory_per_story
  connection.reserve_memory(story_memory) catch :full {
    fail refusal(:full, "there's no memory for a page, so try again later or PURGE some stories")
  }

  take_turn(edit connection, PageTurn, story_memory + largest_page_memory, forever, answer)
}

// If memory is short, the query borrows the spare. It then keeps its turn until the reply has gone,
// so that replies can't pile up for clients that don't read them.
fn take_turn<E>(
  edit connection: listener.Connection,
  turn: port Semaphore,
  bytes: Int,
  max_wait: Duration,
  answer: fn() -> Text fails E,
) {
  unsent = with_permit(turn, max_wait, () => {
    if has_room_for_query(bytes) { return some(answer()) }
    connection.send(with_permit(Spare, () => answer()))
    connection.flush()
    none
  }) catch tasks.CancelReason.timed_out {
    fail refusal(:full, "memory is short and other queries are waiting, so try again later")
  }

  if unsent is some(reply) { connection.send(reply) }
}

// Unlike `has_room`, this counts all that the connections hold. The runtime starts to kill large
// tasks at three quarters of the limit.
fn has_room_for_query(bytes: Int) -> Bool {
  (some(used), some(limit)) = (runtime.read(:memory), runtime.read(:memory_limit)) else return true
  used + bytes + spare_memory <= limit / 4 * 3
}
