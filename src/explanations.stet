// Answers WHY, from the page that was worked out for the moment in question.
import ./display { duration_text, lapse_text, pin_text }
import ./eligibility { Obstacle, obstacle_to_filling }
import ./layouts { Address, Section, Slot, SlotKind }
import ./pages { Cell, Page, Placement }
import ./replies { refusal, Reply, time_text }
import ./state { Breaking }
import ./stories { Story }

const max_rivals_named = 5

// A page, and what it was made from.
pub data Evidence { page: Page, sections: List<Section>, stories: List<Story>, breaking: Breaking? }

pub fn Evidence.explain_slot(self, address: Address) -> Reply {
  cell = @page.cells.first_where(each => each.slot.address() == address)
    else fail refusal(:missing, "there's no slot {address}")
  lapses = lapse_lines([cell])
  placement = cell.placement
    else return Reply { summary: "{address} is empty", lines: lapses + @why_empty(cell.slot) }
  Reply {
    summary: "{placement.story.slug} is in {address}",
    lines: lapses + @why_placed(placement, cell.slot),
  }
}

pub fn Evidence.explain_story(self, story: Story) -> Reply {
  slug = story.slug
  lapses = lapse_lines(@page.cells.filter(cell => cell.slot.pin is some(pin) and pin.slug == slug))
  if @page.banner is some(banner) and banner.slug == slug {
    why: List<Text> = [@why_breaking(), "the page has no top slot that could show it"]
    return Reply { summary: "{slug} is in the banner", lines: lapses + why }
  }

  for cell in @page.cells {
    if cell.placement is some(placement) and placement.story.slug == slug {
      why = @why_placed(placement, cell.slot)
      return Reply { summary: "{slug} is in {cell.slot.address()}", lines: lapses + why }
    }
  }

  Reply { summary: "{slug} isn't on the page", lines: lapses + @why_absent(story) }
}

fn lapse_lines(cells: [Cell]) -> List<Text> { cells.filter_map(lapse_text) }

fn Evidence.why_placed(self, placement: Placement, slot: Slot) -> List<Text> {
  push = placement.push else return @why_chosen(placement, slot)
  @why_chosen(placement, push.from)
    + ["breaking news pushed it out of {push.from.address()}, which went to {push.by}"]
}

fn Evidence.why_chosen(self, placement: Placement, slot: Slot) -> List<Text> {
  match placement.reason {
    :breaking => [@why_breaking()]
    :pinned => {
      pin = slot.pin else panic("a pinned story's slot has a pin")
      ["{slot.address()} has it {pin_text(pin)}"]
    }
    :filled => @why_filled(placement.story, slot)
  }
}

fn Evidence.why_breaking(self) -> Text {
  breaking = @breaking else panic("the page has breaking news")
  "{breaking.editor} made it breaking news at {time_text(breaking.since)}"
}

fn Evidence.why_filled(self, story: Story, slot: Slot) -> List<Text> {
  age = duration_text(@page.at - story.release)
  var lines: List<Text> = [
    requirements(slot),
    "it was the best one left, with priority {story.priority} and an age of {age}",
  ]
  lost = @pushed_off_for(slot)
  var used = @stories.filter(rival => {
    rival.rank() < story.rank() and @obstacle(rival, slot) is none and rival.slug != lost?.slug
  })

  if not used.is_empty() {
    used.sort_by(rival => rival.rank())
    lines.push("better ones were already used: {name_rivals(used)}")
  }

  if lost is some(rival) and rival.rank() < story.rank() {
    lines.push("a better one was pushed off the page: {rival.slug}")
  }

  lines
}

fn name_rivals(rivals: [Story]) -> Text {
  named = rivals.first_items(max_rivals_named).map(rival => copy rival.slug).join(", ")
  if rivals.size > max_rivals_named {
    "{named} and {rivals.size - max_rivals_named} more"
  } else {
    named
  }
}

// Counts each story under the first thing that keeps it out of the slot.
fn Evidence.why_empty(self, slot: Slot) -> List<Text> {
  obstacles = @stories.map(story => @obstacle(story, slot))
  var lines: List<Text> = [requirements(slot)]
  for obstacle in Obstacle.all {
    count = obstacles.count(each => each == obstacle)
    if count > 0 {
      lines.push("{count.with_noun("story", "stories")}: {obstacle.name}")
    }
  }

  lost_one = @pushed_off_for(slot) is not none
  if lost_one { lines.push("1 story: pushed off the page") }

  used = obstacles.count(each => each is none) - if lost_one { 1 } else { 0 }
  if used > 0 {
    lines.push("{used.with_noun("story", "stories")}: already used")
  }

  lines
}

fn Evidence.why_absent(self, story: Story) -> List<Text> {
  if @page.pushed_off is some(placement) and placement.story.slug == story.slug {
    push = placement.push else panic("it was pushed")
    return @why_placed(placement, push.from) + ["no slot further down could take it"]
  }

  match story.status(@page.at) {
    :withdrawn => ["it has been withdrawn"]
    :embargoed => ["it isn't released until {time_text(story.release)}"]
    :released => @sections.map(section => "{section.name}: {@why_not_in(story, section)}")
  }
}

fn Evidence.why_not_in(self, story: Story, section: Section) -> Text {
  easiest: SlotKind = if section.kinds.has(:text) { :text } else { :picture }
  if obstacle_to_filling(story, section, easiest, @page.at) is some(obstacle) {
    return "it {obstacle.label}"
  }

  rivals = @page.cells
    .filter(cell => cell.slot.section == section and @obstacle(story, cell.slot) is none)
    .filter_map(cell => cell.placement?.story)
  "the slots that it could fill went to {name_rivals(rivals)}"
}

// Returns the story that breaking news pushed off the page, if it suits the slot. A story never
// moves up, so it may suit a gap that's left higher up.
fn Evidence.pushed_off_for(self, slot: Slot) -> Story? {
  story = try @page.pushed_off?.story
  if @obstacle(story, slot) is none { story } else { none }
}

fn Evidence.obstacle(self, story: Story, slot: Slot) -> Obstacle? {
  obstacle_to_filling(story, slot.section, slot.kind, @page.at)
}

fn requirements(slot: Slot) -> Text {
  rules = slot.section.rules
  var text = "{slot.address()} takes a story"
  if slot.kind is :picture { text.add(" with a picture") }
  text.add(
    if rules.topics.is_empty() { " on any topic" } else { " on {rules.topics.join(" or ")}" }
  )
  if rules.freshness is :up_to(age) { text.add(", up to {duration_text(age)} old") }
  text
}
