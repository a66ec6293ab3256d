// The terms that the claims in pages.stet use. They state the rules afresh, and don't call
// eligibility.stet, so that a slip there can't hide in both.
part of pages

spec fn has_no_repeats(cells: [Cell]) -> Bool {
  every i in 0..cells.size {
    every j in 0..cells.size {
      if i != j and cells[i].placement is some(placement) {
        not cells[j].shows(placement.story.slug)
      }
    }
  }
}

pub spec fn may_be_shown(story: Story, kind: SlotKind, at: Moment) -> Bool {
  story.release <= at and not story.is_withdrawn and (story.has_picture or kind is :text)
}

// If the slot's pin hasn't expired, and its story may be shown there, the cell shows that story.
spec fn honors_pin(cell: Cell, stories: [Story], at: Moment) -> Bool {
  pin = cell.slot.pin else return true
  if pin.until is some(until) and until <= at { return true }
  cell.shows(pin.slug) or any story in stories {
    story.slug == pin.slug and not may_be_shown(story, cell.slot.kind, at)
  }
}

spec fn is_eligible(story: Story, section: Section, kind: SlotKind, at: Moment) -> Bool {
  rules = section.rules
  may_be_shown(story, kind, at)
    and (rules.topics.is_empty() or any topic in story.topics { rules.topics.has(topic) })
    and (if rules.freshness is :up_to(age) {
      at.micros() <= story.release.micros() + age.micros()
    } else {
      true
    })
}

// The cell's story is one of `stories`, and is either pinned there or eligible for the slot.
spec fn is_well_placed(cell: Cell, stories: [Story], at: Moment) -> Bool {
  placement = cell.placement else return true
  story = placement.story
  is_pinned = cell.slot.pin is some(pin)
    and pin.slug == story.slug
    and (pin.until is none or (pin.until is some(until) and at < until))
  stories.has(story) and (is_pinned or is_eligible(story, cell.slot.section, cell.slot.kind, at))
}

// If the cell is empty, every story that's eligible for it has been used elsewhere.
spec fn is_exhausted(cell: Cell, used: Set<Name>, stories: [Story], at: Moment) -> Bool {
  cell.placement is not none or every story in stories {
    used.has(story.slug) or not is_eligible(story, cell.slot.section, cell.slot.kind, at)
  }
}

spec fn Page.shows_all_used(self) -> Bool {
  every slug in @used {
    any cell in @cells { cell.shows(slug) }
  }
}

pub spec fn Page.is_well_filled(self, stories: [Story]) -> Bool {
  @shows_all_used() and every cell in @cells {
    honors_pin(cell, stories, @at)
      and is_well_placed(cell, stories, @at)
      and is_exhausted(cell, @used, stories, @at)
  }
}

// Any story that's placed is `top` or one of `stories`, with nothing about it changed.
spec fn is_drawn_from(placement: Placement?, stories: [Story], top: Story) -> Bool {
  placed = placement else return true
  placed.story == top or stories.has(placed.story)
}

// The same, for the stories in `earlier`.
spec fn is_moved_from(placement: Placement?, earlier: [Cell], top: Story) -> Bool {
  placed = placement else return true
  placed.story == top or any cell in earlier { cell.placement?.story == placed.story }
}

// The story is in the top slot if that may show it, and otherwise in the banner.
pub spec fn Page.leads_with(self, story: Story) -> Bool {
  if @cells.size > 0 and may_be_shown(story, @cells[0].slot.kind, @at) {
    @cells[0].shows(story.slug) and @banner is none
  } else {
    @banner == story
  }
}

// Each story in `earlier`, apart from `top`, is in the same slot or a lower one, or was pushed off.
pub spec fn Page.follows_down(self, earlier: [Cell], top: Name) -> Bool {
  has_same_slots(@cells, earlier) and every i in 0..earlier.size {
    if earlier[i].placement is some(placement) and placement.story.slug != top {
      is_at_or_below(placement.story.slug, @cells, i) or is_story(@pushed_off, placement.story.slug)
    }
  }
}

spec fn is_at_or_below(slug: Name, cells: [Cell], index: Int) -> Bool {
  any lower in 0..cells.size { lower >= index and cells[lower].shows(slug) }
}

spec fn is_story(placement: Placement?, slug: Name) -> Bool {
  placement is some(placed) and placed.story.slug == slug
}

spec fn has_distinct_pins(cells: [Cell]) -> Bool {
  every i in 0..cells.size {
    every j in 0..i {
      if cells[i].slot.pin is some(pin) and cells[j].slot.pin is some(other) {
        pin.slug != other.slug
      }
    }
  }
}

spec fn has_same_slots(cells: [Cell], earlier: [Cell]) -> Bool {
  cells.size == earlier.size and every i in 0..cells.size { cells[i].slot == earlier[i].slot }
}

// The pages differ only in that some empty cells now have stories that hadn't been used.
spec fn Page.only_fills_gaps(self, earlier: Page, stories: [Story]) -> Bool {
  has_same_slots(@cells, earlier.cells)
    and (every slug in earlier.used { @used.has(slug) })
    and (not earlier.shows_all_used() or @shows_all_used())
    and every i in 0..@cells.size {
      @cells[i] == earlier.cells[i]
        or (earlier.cells[i].placement is none
          and @cells[i].placement is some(placement)
          and not earlier.used.has(placement.story.slug)
          and is_well_placed(@cells[i], stories, @at))
    }
}
