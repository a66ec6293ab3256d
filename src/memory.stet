// Keeps memory to spare for the commands that have to work, whatever data and queries there are.
import runtime
import semaphore { Semaphore }
import server/config

// LIFT and PURGE need up to 11 MB to work out the largest page, and are killed if they can't have
// it.
const spare_memory = 12 << 20

// Whatever may need the spare memory holds this, so a command waits for any query that's using it.
pub shared port Spare = Semaphore

// Queries share one core, so they lose nothing by taking turns, and then need the memory of only
// one. Pages have their own line, so that the quick queries don't wait behind them.
pub shared port PageTurn = Semaphore
pub shared port QuickTurn = Semaphore

// Returns true if the desk's data can grow by this much, and leave the spare memory free.
pub fn has_room(bytes: Int = 0) -> Bool { config.has_memory_for_growth(spare_memory + bytes) }

// The same for a query, counting all that the connections hold as well. The runtime starts to kill
// large tasks at three quarters of the limit.
pub fn has_room_for_query(bytes: Int) -> Bool {
  (some(used), some(limit)) = (runtime.read(:memory), runtime.read(:memory_limit)) else return true
  used + bytes + spare_memory <= limit / 4 * 3
}
