// Tells a pin that was taken off from one that ran out. Once its time is up, comparing layouts
// can't, so a draft keeps this record of the pins that it started with.
import server/store
import ./layouts { Layout }
import ./names { Name }

// It's taken off if, while it was running, the draft removed it or made it end sooner.
pub data TimedPin { until: Moment, is_taken_off: Bool = false }

pub data TimedPins { by_slug: Map<Name, TimedPin> = Map() }

// For each story whose last live pin ran out and has since left the layout, when it ran out.
pub type RunOuts = store.Table<Name, Moment>

// `start` has only the pins that are running.
pub fn TimedPins.of(start: Layout) -> TimedPins {
  var timed = TimedPins {}
  for _, pin in start.pins {
    if pin.until is some(until) { timed.by_slug[pin.slug] = TimedPin { until } }
  }

  timed
}

// Call this whenever the draft's layout has changed.
pub fn TimedPins.note_draft(edit self, layout: Layout, now: Moment) {
  pins = layout.pins_by_slug()
  for slug in @by_slug.keys() {
    until = @by_slug[slug].until
    if now < until {
      @by_slug[slug].is_taken_off = pins.get(slug)?.lasts_to(until) != true
    }
  }
}

pub fn TimedPins.taken_off_in_draft(self) -> Set<Name> {
  Set.of(@by_slug.filter((_, pin) => pin.is_taken_off).keys())
}

// Returns the stories whose last live pin doesn't last as long as the one that the draft had.
pub fn TimedPins.taken_off_in_live(self, live: Layout, run_outs: RunOuts) -> Set<Name> {
  pins = live.pins_by_slug()
  taken_off = @by_slug.filter((slug, timed) => match pins.get(slug) {
    some(pin) => not pin.lasts_to(timed.until)
    none => not (run_outs.get(slug) is some(end) and timed.until <= end)
  })

  Set.of(taken_off.keys())
}

// A merged draft starts afresh from the live pins that are running. But if it still changes one
// that has run out, then that can still clash with a later edition, so its record is kept.
pub fn TimedPins.after_merge(
  self,
  live: Layout,
  published: Set<Name>,
  merged: Layout,
  now: Moment,
) -> TimedPins {
  (running, pinned) = (live.pinned_slugs(), merged.pinned_slugs())
  var timed = TimedPins.of(live)
  for slug, pin in @by_slug {
    has_run_out = not running.has(slug) and not published.has(slug)
    if has_run_out and (pin.is_taken_off or pinned.has(slug)) { timed.by_slug[slug] = pin }
  }

  timed.note_draft(merged, now)
  timed
}

// Records how each pin ended that `later` no longer has. A draft may have taken a pin off before it
// expired, though it's only published now.
pub fn note_edition(
  edit run_outs: RunOuts,
  earlier: Layout,
  later: Layout,
  taken_off: Set<Name>,
  now: Moment,
) {
  pinned = later.pinned_slugs()
  for _, pin in earlier.pins {
    if pinned.has(pin.slug) { continue }
    match pin.until {
      some(until) if until <= now => run_outs.put(pin.slug, until)
      else => run_outs.remove(pin.slug)
    }
  }

  for slug in taken_off { run_outs.remove(slug) }
}
