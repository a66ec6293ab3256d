// Makes the page from the desk's stored stories and any breaking news. pages.stet has the rules.
import ./layouts { Layout }
import ./pages { Cell, may_be_shown, Page }
import ./shortlists { Shortlist }
import ./state { State }
import ./stories { Story }

pub fn from_all_stories(state: State, layout: Layout, at: Moment) -> Page {
  claim result.at == at and result.cells.map(cell => cell.slot) == layout.slots()
  claim if state.is_valid() { is_faithful(state, result) }

  // **Without breaking news, the pins in force are shown, any other story meets its section's
  // rules, and a slot is only empty if no such story is left.**
  claim if state.breaking is none { result.is_well_filled(state.stories.all().values()) }

  // **With it, its story is at the top.**
  claim if state.breaking is some(breaking) and state.stories.get(breaking.slug) is some(top) {
    not may_be_shown(top, :text, at) or result.leads_with(top)
  }

  // **The others only move down from the normal page, and at most one leaves it.**
  claim if state.breaking is some(breaking) and state.is_valid() {
    result.follows_down(
      pages.compose(layout, state.stories.all().values(), at).cells,
      breaking.slug,
    )
  }

  from_stories(state, state.stories.all().values(), layout, at)
}

// The same page, without a copy of every story. This needs only a little memory, so it works when
// the server is full.
pub fn from_shortlist(state: State, layout: Layout, at: Moment) -> Page {
  claim result.at == at and result.cells.map(cell => cell.slot) == layout.slots()
  claim if state.is_valid() { is_faithful(state, result) }

  from_stories(state, shortlisted_stories(state, layout, at), layout, at)
}

// Returns the stories that are pinned in the layout, and the others that could fill its slots.
fn shortlisted_stories(state: State, layout: Layout, at: Moment) -> List<Story> {
  claim if state.is_valid() {
    every story in result { holds(state, story) }
  }

  pinned = layout.pinned_slugs()
  var shortlist = Shortlist(layout.sections, at)
  for row in state.stories.all() {
    story = row.value()
    if not pinned.has(story.slug) { shortlist.offer(story) }
  }

  pinned.union(shortlist.slugs()).filter_map(slug => state.stories.get(slug))
}

fn from_stories(state: State, stories: [Story], layout: Layout, at: Moment) -> Page {
  claim if state.is_valid() and every story in stories { holds(state, story) } {
    is_faithful(state, result)
  }

  breaking = state.breaking else return pages.compose(layout, stories, at)
  pages.compose_breaking(layout, stories, at, state.chosen_story(breaking.slug))
}

// ## The terms that the claims use

// **Each story on the page is the stored one, as it now stands. A breaking story is at the top, and
// if there isn't one, every pin that's in force is shown.**
spec fn is_faithful(state: State, page: Page) -> Bool {
  (every cell in page.cells {
    if cell.placement is some(placement) { holds(state, placement.story) }
  })
    and (if page.banner is some(story) {
      holds(state, story) and state.breaking?.slug == story.slug
    })
    and match state.breaking {
      some(breaking) => state.stories.row(breaking.slug) is some(top)
        and (not may_be_shown(top, :text, page.at) or page.leads_with(top))
      none => every cell in page.cells { shows_pin(state, cell, page.at) }
    }
}

spec fn holds(state: State, story: Story) -> Bool { state.stories.row(story.slug) == story }

spec fn shows_pin(state: State, cell: Cell, at: Moment) -> Bool {
  pin = cell.slot.pin else return true
  story = state.stories.row(pin.slug) else return true
  (pin.until is some(until) and until <= at)
    or not may_be_shown(story, cell.slot.kind, at)
    or cell.shows(pin.slug)
}
