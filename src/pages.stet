// Works out the front page for one moment. Nothing here is stored: a page is always derived from a
// layout and the stories, so a preview and the live page can't disagree.
import ./eligibility { obstacle_to_filling }
import ./layouts { Layout, Section, Slot, SlotKind }
import ./names { Name }
import ./stories { Story }

pub type Reason = filled

pub data Placement { story: Story, reason: Reason }

// A slot, and what's in it.
pub data Cell { slot: Slot, placement: Placement? = none }

pub type Page {
  pub readonly at: Moment,
  pub readonly cells: List<Cell>,  // from top to bottom
  used: Set<Name> = Set(),         // the stories that have been given a slot
}

pub fn compose(layout: Layout, stories: [Story], at: Moment) -> Page {
  var page = Page { at, cells: layout.slots().map(slot => Cell { slot }) }
  page.fill(layout.sections, stories)
  page
}

// Higher sections choose first. Within one, the picture slots do, so that a text slot never takes
// the only story that they could show.
fn Page.fill(edit self, sections: [Section], stories: [Story]) {
  ranked = stories.sorted_by(story => story.rank())
  for section in sections {
    @fill_slots(section, :picture, ranked)
    @fill_slots(section, :text, ranked)
  }
}

fn Page.fill_slots(edit self, section: Section, kind: SlotKind, ranked: [Story]) {
  for story in ranked {
    if obstacle_to_filling(story, section, kind, @at) is not none or @used.has(story.slug) {
      continue
    }

    index = @cells.find_where(cell => {
      cell.placement is none and cell.slot.kind == kind and cell.slot.section == section
    }) else return

    @place(index, story, :filled)
  }
}

fn Page.place(edit self, index: Size, story: Story, reason: Reason) {
  @cells[index].placement = Placement { story, reason }
  @used.add(story.slug)
}
