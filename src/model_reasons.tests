// What the model says that a page and each WHY should read, line by line. It works each reason out
// from where the stories ended up, so the desk can't pass with one that's false.
import ./model { address, Model, Plan, Sheet, Spot, StoryId, time_of }

pub type Account {
  model: Model,
  plan: Plan,
  hour: Int,
  spots: List<Spot>,
  normal: List<StoryId?>,
  sheet: Sheet,
}

pub fn Account.new(model: Model, plan: Plan, hour: Int) -> Account {
  normal = model.normal_rows(plan, hour)
  Account { model, plan, hour, spots: plan.spots(), normal, sheet: model.page(plan, hour) }
}

// ## Pages

pub fn Account.page_lines(self) -> List<Text> {
  var lines = List<Text>()
  if @sheet.banner is some(story) { lines.push("banner text s{story} breaking Story") }
  for slot, spot in @spots {
    held = @sheet.rows[slot].map(story => "s{story} {@how(story, slot)} Story") else "- empty"
    lines.push("{address(spot.place)} {if spot.needs_picture { "picture" } else { "text" }} {held}")
  }

  if @sheet.pushed_off is some(story) {
    lines.push("note: breaking news pushed s{story} off the page")
  }

  lines + @lapses(@spots).map(lapse => "note: {lapse}")
}

fn Account.how(self, story: StoryId, slot: Int) -> Str {
  if @model.breaking?.story == story { return "breaking" }
  if (@normal.find(story) else slot) != slot { return "pushed" }
  if @model.pinned_in(@spots[slot], @hour) == story { "pinned" } else { "filled" }
}

fn Account.lapses(self, spots: [Spot]) -> List<Text> {
  spots.filter_map(spot => {
    pin = try spot.pin
    subject = "the pin of s{pin.story} at {address(spot.place)}"
    if pin.has_ended(@hour) { return "{subject} has expired" }
    if @model.may_show(pin.story, spot, @hour) { return none }
    "{subject} doesn't apply, because the story {(try @fault(pin.story, spot)).words}"
  })
}

// ## WHY

table Fault   | words: Str {
  withdrawn   | "has been withdrawn"
  embargoed   | "hasn't been released yet"
  no_picture  | "has no picture"
  wrong_topic | "has none of the section's topics"
  too_old     | "is too old for the section"
}

// If a story has several faults, the desk names the first of these.
fn Account.fault(self, story: StoryId, spot: Spot) -> Fault? {
  tale = @model.tales[story]
  if @model.withdrawn.has(story) { return :withdrawn }
  if tale.release > @hour { return :embargoed }
  if spot.needs_picture and not tale.has_picture { return :no_picture }
  if spot.part.is_fresh and @hour - tale.release > 2 { return :too_old }
  if spot.part.topic is some(topic) and topic != tale.topic { :wrong_topic } else { none }
}

pub fn Account.why_slot(self, slot: Int) -> List<Text> {
  spot = @spots[slot]
  (summary, reasons) = match @sheet.rows[slot] {
    some(story) => ("s{story} is in {address(spot.place)}", @why_shown(story))
    none => ("{address(spot.place)} is empty", @why_empty(spot))
  }

  ["OK {summary}"] + @lapses([spot]) + reasons
}

pub fn Account.why_story(self, story: StoryId) -> List<Text> {
  (place, reasons): (Text, List<Text>) = if @sheet.banner == story {
    ("is in the banner", @why_shown(story) + ["the page has no top slot that could show it"])
  } else if @sheet.rows.find(story) is some(slot) {
    ("is in {address(@spots[slot].place)}", @why_shown(story))
  } else {
    ("isn't on the page", @why_absent(story))
  }

  ["OK s{story} {place}"] + @lapses(@spots.filter(spot => spot.pin?.story == story)) + reasons
}

fn Account.why_shown(self, story: StoryId) -> List<Text> {
  if @model.breaking is some(flash) and flash.story == story {
    return ["{flash.editor.name} made it breaking news at {time_of(flash.since)}"]
  }

  slot = @normal.find(story) else @sheet.rows.find(story) else panic("it has had a slot")
  spot = @spots[slot]
  var lines: List<Text> = if @model.pinned_in(spot, @hour) == story and spot.pin is some(pin) {
    ["{address(spot.place)} has it {pin.describe()}"]
  } else {
    @why_filled(story, spot)
  }

  if @sheet.rows[slot] is some(other) and other != story {
    lines.push("breaking news pushed it out of {address(spot.place)}, which went to s{other}")
  }

  lines
}

fn Account.why_filled(self, story: StoryId, spot: Spot) -> List<Text> {
  tale = @model.tales[story]
  priority = if tale.is_major { 9 } else { 1 }
  age = if @hour == tale.release { "0s" } else { "{@hour - tale.release}h" }
  var lines: List<Text> = [
    requirements(spot),
    "it was the best one left, with priority {priority} and an age of {age}",
  ]

  ranking = @model.ranking()
  better = ranking[..ranking.find(story) else panic("it's a story")].filter(rival => {
    @model.may_fill(rival, spot, @hour)
  })

  used = better.filter(rival => @sheet.shows(rival))
  if not used.is_empty() {
    lines.push("better ones were already used: {name_all(used)}")
  }

  if @sheet.pushed_off is some(rival) and better.has(rival) {
    lines.push("a better one was pushed off the page: s{rival}")
  }

  lines
}

fn Account.why_empty(self, spot: Spot) -> List<Text> {
  stories = @model.tales.keys()
  var counts =
    Fault.all.map(fault => (copy fault.name, stories.count(story => @fault(story, spot) == fault)))
  suitable = stories.filter(story => @model.may_fill(story, spot, @hour))
  counts.push(("pushed off the page", suitable.count(story => @sheet.pushed_off == story)))
  counts.push(("already used", suitable.count(story => @sheet.shows(story))))

  [requirements(spot)] + counts.filter_map(((label, count)) => {
    if count == 0 { none } else { "{count.with_noun("story", "stories")}: {label}" }
  })
}

fn Account.why_absent(self, story: StoryId) -> List<Text> {
  if @sheet.pushed_off == story {
    return @why_shown(story) + ["no slot further down could take it"]
  }

  if @model.withdrawn.has(story) { return ["it has been withdrawn"] }
  release = @model.tales[story].release
  if release > @hour { return ["it isn't released until {time_of(release)}"] }

  @plan.parts.map(part => {
    var rivals = List<StoryId>(), faults = List<Fault>()
    for slot, spot in @spots {
      if spot.part != part { continue }
      match @fault(story, spot) {
        some(fault) => faults.push(fault)
        none => rivals.push(@sheet.rows[slot] else panic("a slot that it could fill is empty"))
      }
    }

    // A missing picture is only the reason if every slot needs one.
    fault = faults.first_where(each => each != :no_picture) else Fault.no_picture
    if rivals.is_empty() { return "p{part.id}: it {fault.words}" }
    "p{part.id}: the slots that it could fill went to {name_all(rivals)}"
  })
}

fn requirements(spot: Spot) -> Text {
  picture = if spot.needs_picture { " with a picture" } else { "" }
  age = if spot.part.is_fresh { ", up to 2h old" } else { "" }
  "{address(spot.place)} takes a story{picture} on {spot.part.topic?.name else "any topic"}{age}"
}

fn name_all(stories: [StoryId]) -> Text {
  named = stories.first_items(5).map(story => "s{story}").join(", ")
  if stories.size > 5 { "{named} and {stories.size - 5} more" } else { named }
}
