// The largest stories and page that the desk allows, and the way to fill its memory with them.
import server/listener
import ./built_desk { ask, send }

pub const max_sections = 30
pub const slots_per_section = 20
pub const max_slots = max_sections * slots_per_section

pub const memory_is_full = "ERR full the desk's memory is full"

// These differ only at the end, which makes them slow to compare.
pub fn long_name(number: Int) -> Text { number.zero_pad(40) }

pub fn topics(first: Int) -> Text {
  List.filled_by(8, index => long_name(first + index)).join(",")
}

pub table Release | time: Str {
  yesterday       | "-1d"
  tomorrow        | "+1d"
}

// What FILE takes for the largest story there can be.
pub fn large_story(number: Int, release: Release = :yesterday) -> Text {
  "{long_name(number)} topics={topics(0)} picture=yes release={release.time} : {"📰".repeat(200)}"
}

// ## The largest page

// Slots count from 0 here, down the whole page.
pub fn address(slot: Int) -> Text {
  "{long_name(slot / slots_per_section)}.{slot % slots_per_section + 1}"
}

const first_pinned_story = 100_000  // The scripts number their other stories from 0.

pub fn pinned_story(slot: Int) -> Text { long_name(first_pinned_story + slot) }

// Adds sections of text slots to the editor's draft, which take any large story. The first
// `pin_count` slots are each pinned to a new one. If that's released tomorrow, its slot is also
// filled with another, which is the kind of page that takes the most memory.
pub fn draft_large_page(
  edit connection: listener.Connection,
  section_count: Int = max_sections,
  pin_count: Int = max_slots,
  release: Release = :yesterday,
) {
  _ = ask(edit connection, "DRAFT")
  slots = "{"text,".repeat(slots_per_section - 1)}text"
  for section in 0..section_count {
    _ = ask(edit connection, "SECTION {long_name(section)} slots={slots} topics={topics(0)}")
  }

  for slot in 0..pin_count {
    _ = ask(edit connection, "FILE {large_story(first_pinned_story + slot, release)}")
    _ = ask(edit connection, "PIN {address(slot)} {pinned_story(slot)}")
  }
}

// ## Filling memory

// Sends FILE or AMEND with one large story after another, numbered from `first`, until memory is
// full. Returns how many were accepted.
pub fn fill_memory(
  edit connection: listener.Connection,
  verb: Str = "FILE",
  first: Int = 0,
) -> Int {
  var count = 0
  loop {
    reply = send(edit connection, "{verb} {large_story(first + count)}")
    if reply.starts_with(memory_is_full) { return count }
    if not reply.starts_with("OK ") { panic("memory didn't fill, and the reply was {reply}") }
    count += 1
  }
}
