// Works out the front page for one moment. Nothing here is stored: a page is always derived from a
// layout and the stories, so a preview and the live page can't disagree.
part page_terms

import ./eligibility { Obstacle, obstacle_to_filling, obstacle_to_showing }
import ./layouts { Layout, Section, Slot, SlotKind }
import ./names { Name }
import ./stories { Story }

pub type Reason = pinned | filled | breaking

// Breaking news moved a story out of its slot, and `by` took its place.
pub data Push { from: Slot, by: Name }

// If the story was pushed, `reason` is why it had its earlier slot.
pub data Placement { story: Story, reason: Reason, push: Push? = none }

// Why a pin doesn't apply.
pub type Lapse = expired | blocked(Obstacle)

// A slot, and what's in it. It has a lapse if the slot's pin doesn't apply at the page's moment.
pub data Cell { slot: Slot, placement: Placement? = none, lapse: Lapse? = none }

pub type Page {
  pub readonly at: Moment,
  pub readonly cells: List<Cell>,              // from top to bottom
  pub readonly banner: Story? = none,          // a breaking story that the top slot can't show
  pub readonly pushed_off: Placement? = none,  // the story that breaking news left no slot for
  pub readonly used: Set<Name> = Set(),        // the stories that have been given a slot
}
  // **No story appears twice.**
  claim has_no_repeats(@cells)
  claim if @banner is some(story) {
    every cell in @cells { not cell.shows(story.slug) }
  }

  // **No story appears before its release or after its withdrawal, or without a needed picture.**
  claim every cell in @cells {
    if cell.placement is some(placement) { may_be_shown(placement.story, cell.slot.kind, @at) }
  }
  claim if @banner is some(story) { may_be_shown(story, :text, @at) }

  // A story that was pushed off doesn't come back higher up.
  claim if @pushed_off is some(placement) {
    @used.has(placement.story.slug)
      and every cell in @cells { not cell.shows(placement.story.slug) }
  }

  // `used` has every story on the page.
  claim every cell in @cells {
    if cell.placement is some(placement) { @used.has(placement.story.slug) }
  }
  claim if @banner is some(story) { @used.has(story.slug) }

pub fn compose(layout: Layout, stories: [Story], at: Moment) -> Page {
  claim result.at == at and result.banner is none and result.pushed_off is none
  claim result.cells.map(cell => cell.slot) == layout.slots()

  // **A pin that's in force is shown in its slot.**
  claim every cell in result.cells { honors_pin(cell, stories, at) }

  // **Any other story meets its section's rules, and a slot is only empty if no such story is
  // left.**
  claim every cell in result.cells { is_well_placed(cell, stories, at) }
  claim every cell in result.cells { is_exhausted(cell, result.used, stories, at) }
  claim result.shows_all_used()

  var page = Page { at, cells: layout.slots().map(slot => Cell { slot }) }
  page.place_pins(stories)
  page.fill(layout.sections, stories)
  page
}

// The page with a story pushed to the top. It's laid over the normal page, and the pins are never
// touched, so lifting it has nothing to undo.
pub fn compose_breaking(layout: Layout, stories: [Story], at: Moment, top: Story) -> Page {
  claim result.at == at

  // **The breaking story is at the top.**
  claim if may_be_shown(top, :text, at) { result.leads_with(top) }

  // **Other stories only move down, and at most one leaves the page.**
  claim result.follows_down(compose(layout, stories, at).cells, top.slug)

  claim result.cells.map(cell => cell.slot) == layout.slots()
  claim result.banner is none or result.banner == top
  claim every cell in result.cells { is_drawn_from(cell.placement, stories, top) }

  var page = compose(layout, stories, at)
  if top.status(at) is :released {
    former_section = page.cells.first_where(cell => cell.shows(top.slug))?.slot.section
    page.push_to_top(top)

    // The cascade may not have closed the gap that the story left.
    if former_section is some(section) { page.fill([section], stories) }
  }

  page
}

pub fn Cell.shows(self, slug: Name) -> Bool {
  @placement is some(placement) and placement.story.slug == slug
}

// ## The normal page

// A pin overrides its section's topics and freshness. A slot whose pin has lapsed is left to be
// filled like any other.
fn Page.place_pins(edit self, stories: [Story]) {
  proved require @used.is_empty() and has_distinct_pins(@cells)
  claim has_same_slots(@cells, old @cells)
  claim every cell in @cells {
    honors_pin(cell, stories, @at) and is_well_placed(cell, stories, @at)
  }

  claim @shows_all_used()

  for index in 0..@cells.size {
    slot = @cells[index].slot
    pin = slot.pin else continue
    story = stories.first_where(each => each.slug == pin.slug) else panic("a pinned story is kept")
    if pin.has_expired(@at) {
      @cells[index].lapse = :expired
    } else if obstacle_to_showing(story, slot.kind, @at) is some(obstacle) {
      @cells[index].lapse = :blocked(obstacle)
    } else {
      @place(index, story, :pinned)
    }
  }
}

// Higher sections choose first. Within one, the picture slots do, so that a text slot never takes
// the only story that they could show.
fn Page.fill(edit self, sections: [Section], stories: [Story]) {
  claim @only_fills_gaps(old self, stories)
  claim every cell in @cells {
    if sections.has(cell.slot.section) { is_exhausted(cell, @used, stories, @at) }
  }

  ranked = stories.sorted_by(story => story.rank())
  for done, section in sections {
    invariant @only_fills_gaps(old self, ranked)
    invariant every cell in @cells {
      if sections[..done].has(cell.slot.section) { is_exhausted(cell, @used, ranked, @at) }
    }

    @fill_slots(section, :picture, ranked)
    @fill_slots(section, :text, ranked)
  }
}

fn Page.fill_slots(edit self, section: Section, kind: SlotKind, ranked: [Story]) {
  claim @only_fills_gaps(old self, ranked)
  claim every cell in @cells {
    if cell.slot.section == section and cell.slot.kind == kind {
      is_exhausted(cell, @used, ranked, @at)
    }
  }

  for done, story in ranked {
    invariant @only_fills_gaps(old self, ranked)
    invariant every earlier in ranked[..done] {
      @used.has(earlier.slug) or not is_eligible(earlier, section, kind, @at)
    }

    if obstacle_to_filling(story, section, kind, @at) is not none or @used.has(story.slug) {
      continue
    }

    index = @cells.find_where(cell => {
      cell.placement is none and cell.slot.kind == kind and cell.slot.section == section
    }) else return

    @place(index, story, :filled)
  }
}

fn Page.place(edit self, index: Size, story: Story, reason: Reason) {
  proved require index < @cells.size and may_be_shown(story, @cells[index].slot.kind, @at)
  proved require not @used.has(story.slug)

  @cells[index].placement = Placement { story, reason }
  @used.add(story.slug)
}

// ## Breaking news

fn Page.push_to_top(edit self, story: Story) {
  proved require @banner is none and @pushed_off is none and may_be_shown(story, :text, @at)
  claim @leads_with(story) and @follows_down(old @cells, story.slug)
  claim every cell in @cells { is_moved_from(cell.placement, old @cells, story) }

  if @cells.find_where(cell => cell.shows(story.slug)) is some(index) {
    @cells[index].placement = none
  }

  @used.add(story.slug)
  if @cells.first() is some(top) and obstacle_to_showing(story, top.slot.kind, @at) is none {
    @cascade(story)
  } else {
    @banner = story
  }
}

// Each displaced story takes the next slot down that it may go in, and displaces the one there.
// That ends at an empty slot, or with one story left over at the bottom.
fn Page.cascade(edit self, story: Story) {
  proved require @banner is none
    and @cells.size > 0
    and may_be_shown(story, @cells[0].slot.kind, @at)
  proved require @used.has(story.slug) and every cell in @cells { not cell.shows(story.slug) }
  claim @cells[0].shows(story.slug) and @follows_down(old @cells, story.slug)
  claim every cell in @cells { is_moved_from(cell.placement, old @cells, story) }

  var moving = @cells[0].put(Placement { story, reason: :breaking })
  for index in 1..@cells.size {
    // Each story from the slots so far has settled no higher than it was, or is the one that's
    // moving.
    invariant every i in 0..index {
      if (old @cells)[i].placement is some(placement) {
        is_at_or_below(placement.story.slug, @cells[..index], i)
          or is_story(moving, placement.story.slug)
      }
    }

    invariant if moving is some(placement) {
      @used.has(placement.story.slug)
        and every cell in @cells { not cell.shows(placement.story.slug) }
    }

    invariant is_moved_from(moving, old @cells, story)

    placement = moving else break
    if may_move(placement, @cells[index].slot, @at) { moving = @cells[index].put(placement) }
  }

  @pushed_off = moving
}

// Returns what was in the cell, marked as pushed.
fn Cell.put(edit self, placement: Placement) -> Placement? {
  displaced = try replace(edit @placement, placement)
  Placement { ..displaced, push: Push { from: @slot, by: placement.story.slug } }
}

// A pinned story is still exempt from the rules of the section that it's pinned in.
fn may_move(placement: Placement, to: Slot, at: Moment) -> Bool {
  if placement.reason is :pinned
      and placement.push is some(push)
      and push.from.section == to.section {
    obstacle_to_showing(placement.story, to.kind, at) is none
  } else {
    obstacle_to_filling(placement.story, to.section, to.kind, at) is none
  }
}
