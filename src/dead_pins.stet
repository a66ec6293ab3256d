// A pin is dead once it has expired or its story has been withdrawn, since it can never apply
// again. It stays in its layout, but new drafts, comparisons and lifts take no notice of it.
import ./layouts { Layout, Pin }
import ./state { State }

pub fn is_alive(pin: Pin, state: State, now: Moment) -> Bool {
  not pin.has_expired(now) and not state.is_withdrawn(pin.slug)
}

pub fn without_dead_pins(take layout: Layout, state: State, now: Moment) -> Layout {
  var pruned = layout
  pruned.retain_pins(pin => is_alive(pin, state, now))
  pruned
}

// ## The terms that claims use
// They don't call the code above, so that a slip there can't hide in both.

// It has the whole layout's sections, and just those of its pins that could still apply.
pub spec fn is_pruned(pruned: Layout, whole: Layout, state: State, now: Moment) -> Bool {
  pruned.sections == whole.sections
    and (every address, pin in pruned.pins { whole.pins.get(address) == pin })
    and every address, pin in whole.pins {
      pruned.pins.has(address) == not is_dead(pin, state, now)
    }
}

pub spec fn is_dead(pin: Pin, state: State, now: Moment) -> Bool {
  (pin.until is some(until) and until <= now) or state.stories.row(pin.slug)?.is_withdrawn == true
}
