// Works out the front page for one moment. Nothing here is stored: a page is always derived from a
// layout and the stories, so a preview and the live page can't disagree.
import ./eligibility { Obstacle, obstacle_to_filling, obstacle_to_showing }
import ./layouts { Layout, Section, Slot, SlotKind }
import ./names { Name }
import ./stories { Story }

pub type Reason = pinned | filled

pub data Placement { story: Story, reason: Reason }

// Why a pin doesn't apply.
pub type Lapse = expired | blocked(Obstacle)

// A slot, and what's in it. It has a lapse if the slot's pin doesn't apply at the page's moment.
pub data Cell { slot: Slot, placement: Placement? = none, lapse: Lapse? = none }

pub type Page {
  pub readonly at: Moment,
  pub readonly cells: List<Cell>,  // from top to bottom
  used: Set<Name> = Set(),         // the stories that have been given a slot
}

pub fn compose(layout: Layout, stories: [Story], at: Moment) -> Page {
  var page = Page { at, cells: layout.slots().map(slot => Cell { slot }) }
  page.place_pins(stories)
  page.fill(layout.sections, stories)
  page
}

// A pin overrides its section's topics and freshness. A slot whose pin has lapsed is left to be
// filled like any other.
fn Page.place_pins(edit self, stories: [Story]) {
  for index in 0..@cells.size {
    slot = @cells[index].slot
    pin = slot.pin else continue
    story = stories.first_where(each => each.slug == pin.slug) else panic("a pinned story is kept")
    if pin.has_expired(@at) {
      @cells[index].lapse = :expired
    } else if obstacle_to_showing(story, slot.kind, @at) is some(obstacle) {
      @cells[index].lapse = :blocked(obstacle)
    } else {
      @place(index, story, :pinned)
    }
  }
}

// Higher sections choose first. Within one, the picture slots do, so that a text slot never takes
// the only story that they could show.
fn Page.fill(edit self, sections: [Section], stories: [Story]) {
  ranked = stories.sorted_by(story => story.rank())
  for section in sections {
    @fill_slots(section, :picture, ranked)
    @fill_slots(section, :text, ranked)
  }
}

fn Page.fill_slots(edit self, section: Section, kind: SlotKind, ranked: [Story]) {
  for story in ranked {
    if obstacle_to_filling(story, section, kind, @at) is not none or @used.has(story.slug) {
      continue
    }

    index = @cells.find_where(cell => {
      cell.placement is none and cell.slot.kind == kind and cell.slot.section == section
    }) else return

    @place(index, story, :filled)
  }
}

fn Page.place(edit self, index: Size, story: Story, reason: Reason) {
  @cells[index].placement = Placement { story, reason }
  @used.add(story.slug)
}
