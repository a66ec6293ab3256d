// Narrows the stories down to those that could fill a slot, looking at one at a time. A page that's
// made from those is the same as one that's made from them all, and needs far less memory.
import ./eligibility { obstacle_to_filling }
import ./layouts { Section, SlotKind }
import ./names { Name }
import ./stories { Story }

// A section's slots of one kind. They're counted whether or not they're pinned, which can only make
// the shortlist longer.
type Group {
  section: Section,
  kind: SlotKind,
  slot_count: Size,
  best: List<Story> = [],    // in order of rank
  runner_up: Story? = none,  // the best that no group took, for a gap that breaking news leaves
}

pub type Shortlist { at: Moment, groups: List<Group> }

// The groups are in the order in which they choose on a page.
pub fn Shortlist.new(sections: [Section], at: Moment) -> Shortlist {
  var groups = List<Group>()
  for section in sections {
    for kind in [SlotKind.picture, :text] {
      slot_count = section.kinds.count(each => each == kind)
      if slot_count > 0 { groups.push(Group { section, kind, slot_count }) }
    }
  }

  Shortlist { at, groups }
}

// Don't offer a pinned story, which would keep out one that a slot needs.
pub fn Shortlist.offer(edit self, take story: Story) {
  var left_over = story
  for edit group in @groups {
    if group.is_full() and not outranks(left_over, group.best.last()) { continue }
    if not group.takes(left_over, @at) { continue }

    position = group.best.partition_point(held => held.rank() < left_over.rank())
    group.best.insert(position, left_over)
    if group.best.size <= group.slot_count { return }
    left_over = group.best.remove(group.slot_count)
  }

  for edit group in @groups {
    if group.is_full() and outranks(left_over, group.runner_up) and group.takes(left_over, @at) {
      group.runner_up = left_over
    }
  }
}

pub fn Shortlist.slugs(self) -> Set<Name> {
  var slugs = Set<Name>()
  for group in @groups {
    for story in group.best { slugs.add(story.slug) }
    if group.runner_up is some(story) { slugs.add(story.slug) }
  }

  slugs
}

fn Group.is_full(self) -> Bool { @best.size == @slot_count }

fn Group.takes(self, story: Story, at: Moment) -> Bool {
  obstacle_to_filling(story, @section, @kind, at) is none
}

fn outranks(story: Story, rival: read Story?) -> Bool {
  other = rival else return true
  story.rank() < other.rank()
}
