// Gets the layouts ready for CHANGES and MERGE, so that both make the same comparison. A pin that
// has expired or been withdrawn counts as absent from all three.
import ./changes { Side }
import ./dead_pins { is_pruned, without_dead_pins }
import ./layouts { Layout }
import ./merging { Sides }
import ./pin_history
import ./protocol { Source }
import ./replies { refusal }
import ./state { Draft, State }

// Returns the layout that both sides are compared with.
pub fn start(state: State, draft: Draft, now: Moment) -> Layout {
  layout = draft.start else fail refusal(
    :stale,
    "your draft is from before drafts could be merged, so PUBLISH or DISCARD it",
  )
  without_dead_pins(layout, state, now)
}

pub fn side(state: State, draft: Draft, source: Source, now: Moment) -> Side {
  match source {
    :draft => Side {
      layout: without_dead_pins(draft.layout, state, now),
      hidden_changes: pin_history.hidden_in_draft(state, draft),
    }
    :live => Side {
      layout: without_dead_pins(state.live.layout, state, now),
      hidden_changes: pin_history.hidden_in_live(state, draft, now),
    }
  }
}

pub fn both_sides(state: State, draft: Draft, now: Moment) -> Sides {
  claim if succeeds {
    draft.start is some(layout)
      and is_pruned(result.start, layout, state, now)
      and is_pruned(result.mine.layout, draft.layout, state, now)
      and is_pruned(result.live.layout, state.live.layout, state, now)
  }

  // **A pin that was lifted to its slot since the draft started counts as a published change.**
  claim if succeeds {
    every _, pin in result.live.layout.pins {
      if state.live.lifted_in.get(pin.slug) is some(edition) and edition > draft.base {
        result.live.hidden_changes.has(pin.slug)
      }
    }
  }

  pinned = draft.layout.pinned_slugs().union(state.live.layout.pinned_slugs())
  Sides {
    start: start(state, draft, now),
    mine: side(state, draft, :draft, now),
    live: side(state, draft, :live, now),
    pictured: pinned.filter(slug => state.chosen_story(slug).has_picture),
  }
}
