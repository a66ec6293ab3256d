// Finds the changes to pins that comparing layouts would miss. There are two such hidden changes:
//
// - A pin was *taken off*, which means that it was removed or made to end sooner while it was still
//   running. Once its time is up, that looks just like a pin that ran out, which is no change.
// - A pin was *lifted*, which means that LIFT to= made it. It may be just like the pin before it.
//
// Three saved records show them, and only this module decides what goes in those:
//
// - `Draft.timed_pins` has the pins with an `until` that the draft started with, and says which of
//   them it has taken off.
// - `State.run_outs` has the live pins that ran out. So if a draft's timed pin has left the live
//   layout and isn't there, an edition took it off.
// - `Edition.lifted_in` has the edition in which each lifted pin was made.
import server/store
import ./changes { Side }
import ./dead_pins { is_alive, is_dead }
import ./layouts { Layout }
import ./names { Name }
import ./state { Draft, Edition, State }

pub data TimedPin { until: Moment, is_taken_off: Bool = false }

pub data TimedPins { by_slug: Map<Name, TimedPin> = Map() }

// For each story whose last live pin ran out and has since left the layout, when it ran out.
pub type RunOuts = store.Table<Name, Moment>

// ## Hidden changes
// A pin that was taken off is no longer a change once its story is withdrawn.

pub fn hidden_in_draft(state: State, draft: Draft) -> Set<Name> {
  record_of(draft).taken_off().filter(slug => not state.is_withdrawn(slug))
}

// Returns the stories whose pins were taken off or lifted by the editions since the draft started.
pub fn hidden_in_live(state: State, draft: Draft, now: Moment) -> Set<Name> {
  claim every _, pin in state.live.layout.pins {
    if state.live.lifted_in.get(pin.slug) is some(edition) and edition > draft.base {
      result.has(pin.slug) or is_dead(pin, state, now)
    }
  }

  taken_off = record_of(draft).taken_off_in_live(state.live.layout, state.run_outs)
  var hidden = taken_off.filter(slug => not state.is_withdrawn(slug))
  for _, pin in state.live.layout.pins {
    is_lifted = state.live.lifted_in.get(pin.slug) is some(edition) and edition > draft.base
    if is_lifted and is_alive(pin, state, now) { hidden.add(pin.slug) }
  }

  hidden
}

fn TimedPins.taken_off(self) -> Set<Name> {
  Set.of(@by_slug.filter((_, pin) => pin.is_taken_off).keys())
}

// Returns the stories whose last live pin doesn't last as long as the one that the draft had.
fn TimedPins.taken_off_in_live(self, live: Layout, run_outs: RunOuts) -> Set<Name> {
  pins = live.pins_by_slug()
  taken_off = @by_slug.filter((slug, timed) => match pins.get(slug) {
    some(pin) => not pin.lasts_to(timed.until)
    none => not (run_outs.get(slug) is some(end) and timed.until <= end)
  })

  Set.of(taken_off.keys())
}

// ## A draft's record

// `start` has only the pins that are running.
pub fn TimedPins.of(start: Layout) -> TimedPins {
  var timed = TimedPins {}
  for _, pin in start.pins {
    if pin.until is some(until) { timed.by_slug[pin.slug] = TimedPin { until } }
  }

  timed
}

// A merged draft starts afresh from the live pins that are running. But if it still changes one
// that has run out, then that can still clash with a later edition, so its record is kept.
pub fn after_merge(draft: Draft, live: Side, merged: Layout, now: Moment) -> TimedPins {
  (running, pinned) = (live.layout.pinned_slugs(), merged.pinned_slugs())
  var timed = TimedPins.of(live.layout)
  for slug, pin in record_of(draft).by_slug {
    has_run_out = not running.has(slug) and not live.hidden_changes.has(slug)
    if has_run_out and (pin.is_taken_off or pinned.has(slug)) { timed.by_slug[slug] = pin }
  }

  timed.note_layout(merged, now)
  timed
}

fn TimedPins.note_layout(edit self, layout: Layout, now: Moment) {
  pins = layout.pins_by_slug()
  for slug in @by_slug.keys() {
    until = @by_slug[slug].until
    if now < until {
      @by_slug[slug].is_taken_off = pins.get(slug)?.lasts_to(until) != true
    }
  }
}

// A purge has to keep these stories, which CHANGES and MERGE may yet name.
pub fn recorded_slugs(draft: Draft) -> List<Name> { record_of(draft).by_slug.keys() }

// ## Drafts that have no record
// An older desk saved drafts without `timed_pins`, and they only get one when they're merged. These
// are the only functions that look at that field.

const empty_record = TimedPins {}

fn record_of(draft: Draft) -> read TimedPins { draft.timed_pins else empty_record }

// Call this whenever the draft's layout has been edited.
pub fn note_edit(edit draft: Draft, now: Moment) {
  if edit draft.timed_pins is some(timed) { timed.note_layout(draft.layout, now) }
}

// A draft that kept no record may have taken off any live pin.
fn may_have_taken_off(draft: Draft, live: Layout) -> Set<Name> {
  draft.timed_pins?.taken_off() else live.pinned_slugs()
}

// ## The editions' records

// An edition is made by publishing a draft, or by lifting a story to a slot.
pub type Origin = published(read Draft) | lifted(Name)

// Records how each pin ended that `later` no longer has. A draft may have taken a pin off before it
// expired, though it's only published now.
pub fn note_run_outs(
  edit run_outs: RunOuts,
  earlier: Layout,
  later: Layout,
  origin: Origin,
  now: Moment,
) {
  pinned = later.pinned_slugs()
  for _, pin in earlier.pins {
    if pinned.has(pin.slug) { continue }
    match pin.until {
      some(until) if until <= now => run_outs.put(pin.slug, until)
      else => run_outs.remove(pin.slug)
    }
  }

  if origin is :published(draft) {
    for slug in may_have_taken_off(draft, earlier) { run_outs.remove(slug) }
  }
}

// Returns `lifted_in` for the edition after `earlier`. A lift is remembered for as long as its
// story stays pinned.
pub fn lifts_after(earlier: Edition, later: Layout, origin: Origin) -> Map<Name, Int> {
  pinned = later.pinned_slugs()
  var lifted_in = earlier.lifted_in.filter((slug, _) => pinned.has(slug))
  if origin is :lifted(slug) { lifted_in[slug] = earlier.number + 1 }
  lifted_in
}

// A purged story's slug can be used again, so it mustn't have a past.
pub fn forget(edit run_outs: RunOuts, slug: Name) { run_outs.remove(slug) }
