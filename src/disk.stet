// Keeps the store's reserve of disk space for WITHDRAW and LIFT.
//
// On a full disk, the store saves any change that removes a row in that reserve, and doesn't say
// so. PURGE removes stories, and PUBLISH removes a draft, so they could use it up. The desk counts
// what they may have used, in `State.unchecked_removals`, and once that reaches a limit they wait
// for a check that the disk has room. The count is saved, so that a restart doesn't get round it.
import server/rules
import ./layouts { Layout }
import ./state { database, State }

// Removing a story takes up to 90 bytes, and the reserve is about 650 KB.
const max_unchecked_removals = 5_000

// PUBLISH removes one row, but saves a whole edition with it, so that's counted in removals too.
// With the longest names, a section takes about 460 bytes and a pin 160, and these leave a margin.
const removals_per_section = 8
const removals_per_pin = 2

pub fn count_purged_story(edit state: State) { state.unchecked_removals += 1 }

pub fn count_published_draft(edit state: State, layout: Layout) {
  edition = removals_per_section * layout.sections.size + removals_per_pin * layout.pins.size
  state.unchecked_removals += 1 + edition
}

pub fn is_check_due(state: State) -> Bool { state.unchecked_removals >= max_unchecked_removals }

// This change removes no row, so the store refuses it if the disk is full.
pub fn check() {
  database.change(rules.no_caller(), (state, _) => state.unchecked_removals = 0)
}
