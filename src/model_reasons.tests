// What the model says that a page and each WHY should read, line by line. It works each reason out
// from where the stories ended up, so the desk can't pass with one that's false.
import ./model { address_text, Layout, Model, Page, Slot, Slug, time_of }

pub type Account {
  model: Model,
  layout: Layout,
  hour: Int,
  slots: List<Slot>,
  normal: List<Slug?>,
  page: Page,
}

pub fn Account.new(model: Model, layout: Layout, hour: Int) -> Account {
  normal = model.normal_rows(layout, hour)
  Account { model, layout, hour, slots: layout.slots(), normal, page: model.page(layout, hour) }
}

// ## Pages

pub fn Account.page_lines(self) -> List<Text> {
  var lines = List<Text>()
  if @page.banner is some(slug) { lines.push("banner text s{slug} breaking Story") }
  for index, slot in @slots {
    held = @page.rows[index].map(slug => "s{slug} {@how(slug, index)} Story") else "- empty"
    lines.push(
      "{address_text(slot.address)} {if slot.needs_picture { "picture" } else { "text" }} {held}"
    )
  }

  if @page.pushed_off is some(slug) {
    lines.push("note: breaking news pushed s{slug} off the page")
  }

  lines + @lapses(@slots).map(lapse => "note: {lapse}")
}

fn Account.how(self, slug: Slug, index: Int) -> Str {
  if @model.breaking?.slug == slug { return "breaking" }
  if (@normal.find(slug) else index) != index { return "pushed" }
  if @model.pinned_in(@slots[index], @hour) == slug { "pinned" } else { "filled" }
}

fn Account.lapses(self, slots: [Slot]) -> List<Text> {
  slots.filter_map(slot => {
    pin = try slot.pin
    subject = "the pin of s{pin.slug} at {address_text(slot.address)}"
    if pin.has_ended(@hour) { return "{subject} has expired" }
    if @model.may_show(pin.slug, slot, @hour) { return none }
    "{subject} doesn't apply, because the story {(try @fault(pin.slug, slot)).words}"
  })
}

// ## WHY

table Fault   | words: Str {
  withdrawn   | "has been withdrawn"
  embargoed   | "hasn't been released yet"
  no_picture  | "has no picture"
  wrong_topic | "has none of the section's topics"
  too_old     | "is too old for the section"
}

// If a story has several faults, the desk names the first of these.
fn Account.fault(self, slug: Slug, slot: Slot) -> Fault? {
  story = @model.stories[slug]
  if @model.withdrawn.has(slug) { return :withdrawn }
  if story.release > @hour { return :embargoed }
  if slot.needs_picture and not story.has_picture { return :no_picture }
  if slot.section.is_fresh and @hour - story.release > 2 { return :too_old }
  if slot.section.topic is some(topic) and topic != story.topic { :wrong_topic } else { none }
}

pub fn Account.why_slot(self, index: Int) -> List<Text> {
  slot = @slots[index]
  (summary, reasons) = match @page.rows[index] {
    some(slug) => ("s{slug} is in {address_text(slot.address)}", @why_shown(slug))
    none => ("{address_text(slot.address)} is empty", @why_empty(slot))
  }

  ["OK {summary}"] + @lapses([slot]) + reasons
}

pub fn Account.why_story(self, slug: Slug) -> List<Text> {
  (position, reasons): (Text, List<Text>) = if @page.banner == slug {
    ("is in the banner", @why_shown(slug) + ["the page has no top slot that could show it"])
  } else if @page.rows.find(slug) is some(index) {
    ("is in {address_text(@slots[index].address)}", @why_shown(slug))
  } else {
    ("isn't on the page", @why_absent(slug))
  }

  ["OK s{slug} {position}"] + @lapses(@slots.filter(slot => slot.pin?.slug == slug)) + reasons
}

fn Account.why_shown(self, slug: Slug) -> List<Text> {
  if @model.breaking is some(breaking) and breaking.slug == slug {
    return ["{breaking.editor.name} made it breaking news at {time_of(breaking.since)}"]
  }

  index = @normal.find(slug) else @page.rows.find(slug) else panic("it has had a slot")
  slot = @slots[index]
  var lines: List<Text> = if @model.pinned_in(slot, @hour) == slug and slot.pin is some(pin) {
    ["{address_text(slot.address)} has it {pin.describe()}"]
  } else {
    @why_filled(slug, slot)
  }

  if @page.rows[index] is some(other) and other != slug {
    lines.push(
      "breaking news pushed it out of {address_text(slot.address)}, which went to s{other}"
    )
  }

  lines
}

fn Account.why_filled(self, slug: Slug, slot: Slot) -> List<Text> {
  story = @model.stories[slug]
  priority = if story.is_major { 9 } else { 1 }
  age = if @hour == story.release { "0s" } else { "{@hour - story.release}h" }
  var lines: List<Text> = [
    requirements(slot),
    "it was the best one left, with priority {priority} and an age of {age}",
  ]

  ranking = @model.ranking()
  better = ranking[..ranking.find(slug) else panic("it's a story")].filter(rival => {
    @model.may_fill(rival, slot, @hour)
  })

  used = better.filter(rival => @page.shows(rival))
  if not used.is_empty() {
    lines.push("better ones were already used: {name_all(used)}")
  }

  if @page.pushed_off is some(rival) and better.has(rival) {
    lines.push("a better one was pushed off the page: s{rival}")
  }

  lines
}

fn Account.why_empty(self, slot: Slot) -> List<Text> {
  slugs = @model.stories.keys()
  var counts =
    Fault.all.map(fault => (copy fault.name, slugs.count(slug => @fault(slug, slot) == fault)))
  suitable = slugs.filter(slug => @model.may_fill(slug, slot, @hour))
  counts.push(("pushed off the page", suitable.count(slug => @page.pushed_off == slug)))
  counts.push(("already used", suitable.count(slug => @page.shows(slug))))

  [requirements(slot)] + counts.filter_map(((label, count)) => {
    if count == 0 { none } else { "{count.with_noun("story", "stories")}: {label}" }
  })
}

fn Account.why_absent(self, slug: Slug) -> List<Text> {
  if @page.pushed_off == slug {
    return @why_shown(slug) + ["no slot further down could take it"]
  }

  if @model.withdrawn.has(slug) { return ["it has been withdrawn"] }
  release = @model.stories[slug].release
  if release > @hour { return ["it isn't released until {time_of(release)}"] }

  @layout.sections.map(section => {
    var rivals = List<Slug>(), faults = List<Fault>()
    for index, slot in @slots {
      if slot.section != section { continue }
      match @fault(slug, slot) {
        some(fault) => faults.push(fault)
        none => rivals.push(@page.rows[index] else panic("a slot that it could fill is empty"))
      }
    }

    // A missing picture is only the reason if every slot needs one.
    fault = faults.first_where(each => each != :no_picture) else Fault.no_picture
    if rivals.is_empty() { return "p{section.id}: it {fault.words}" }
    "p{section.id}: the slots that it could fill went to {name_all(rivals)}"
  })
}

fn requirements(slot: Slot) -> Text {
  picture = if slot.needs_picture { " with a picture" } else { "" }
  age = if slot.section.is_fresh { ", up to 2h old" } else { "" }
  topic = slot.section.topic?.name else "any topic"
  "{address_text(slot.address)} takes a story{picture} on {topic}{age}"
}

fn name_all(slugs: [Slug]) -> Text {
  named = slugs.first_items(5).map(slug => "s{slug}").join(", ")
  if slugs.size > 5 { "{named} and {slugs.size - 5} more" } else { named }
}
