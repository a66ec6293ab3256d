// Compares the desk with a slow, plain model of it, which calls none of the desk's code. Stories
// and slots are numbered, times are whole hours, and there are few of each, so that they often
// collide.
import ./fake_desk { Desk, noon }

const story_count = 7

type StoryId = Int where 0 <= it < story_count
type SlotId = Int where 0 <= it < 6
type Hour = Int where -3 <= it <= 2
type Delay = Int where 0 <= it <= 3
type Topic = news | sport

data Tale { topic: Topic, is_major: Bool, release: Hour, has_picture: Bool }
data Part { topic: Topic?, is_fresh: Bool, pictures: [Bool; 2] }  // A fresh one takes up to 2h.
data Choice { story: StoryId, until: Int? }

type Step =
  | pin(slot: SlotId, story: StoryId, lasts: Delay?, publishes: Bool)
  | unpin(slot: SlotId)
  | publish
  | amend(story: StoryId, tale: Tale)
  | withdraw(story: StoryId)
  | breaking(story: StoryId)
  | lift
  | wait

data Model {
  tales: [Tale; story_count],
  parts: [Part; 3],
  withdrawn: List<StoryId> = [],
  live: List<Choice?> = List.filled(6, none),
  draft: List<Choice?> = List.filled(6, none),
  breaking: StoryId? = none,
  now: Int = 0,
}

fn Model.needs_picture(self, slot: SlotId) -> Bool { @parts[slot / 2].pictures[slot % 2] }

fn Model.is_out(self, story: StoryId, hour: Int) -> Bool {
  @tales[story].release <= hour and not @withdrawn.has(story)
}

fn Model.may_show(self, story: StoryId, slot: SlotId, hour: Int) -> Bool {
  @is_out(story, hour) and (@tales[story].has_picture or not @needs_picture(slot))
}

fn Model.may_fill(self, story: StoryId, slot: SlotId, hour: Int) -> Bool {
  part = @parts[slot / 2]
  @may_show(story, slot, hour)
    and (part.topic is none or part.topic == @tales[story].topic)
    and (not part.is_fresh or hour <= @tales[story].release + 2)
}

fn Model.fill(self, edit slots: List<StoryId?>, barred: [StoryId?], hour: Int) {
  order = List.filled_by(6, slot => slot).sorted_by(slot => (slot / 2, not @needs_picture(slot)))
  for slot in order {
    if slots[slot] is not none { continue }
    slots[slot] = List
      .filled_by(story_count, story => StoryId(story))
      .filter(
        story => @may_fill(story, slot, hour) and not slots.has(story) and not barred.has(story)
      )
      .max_by(story => (@tales[story].is_major, @tales[story].release, -story))
  }
}

// Returns the story in each row of the page.
fn Model.page(self, pins: [Choice?], hour: Int) -> List<StoryId?> {
  var slots = List<StoryId?>()
  for slot, pin in pins {
    applies = pin is some(choice)
      and hour < (choice.until else hour + 1)
      and @may_show(choice.story, slot, hour)
    slots.push(if applies { pin?.story } else { none })
  }

  pinned = copy slots
  @fill(edit slots, [], hour)
  top = @breaking else return slots

  normal = copy slots
  if normal.find(top) is some(slot) { slots[slot] = none }
  if not @may_show(top, 0, hour) {
    @fill(edit slots, normal + [top], hour)
    slots.insert(0, top)
    return slots
  }

  @push_down(edit slots, top, 0, pinned, hour)
  @fill(edit slots, normal + [top], hour)
  slots
}

fn Model.push_down(
  self,
  edit slots: List<StoryId?>,
  story: StoryId,
  slot: SlotId,
  pinned: [StoryId?],
  hour: Int,
) {
  displaced = replace(edit slots[slot], story) else return
  for lower in slot + 1..6 {
    is_exempt = pinned[slot] == displaced and lower / 2 == slot / 2
    if @may_fill(displaced, lower, hour) or (is_exempt and @may_show(displaced, lower, hour)) {
      return @push_down(edit slots, displaced, lower, pinned, hour)
    }
  }
}

// Returns false if the step is refused.
fn Model.take_step(edit self, step: Step) -> Bool {
  match step {
    :pin(slot, story, lasts, _) => {
      until = lasts.map(hours => @now + hours)
      if @withdrawn.has(story) or (@needs_picture(slot) and not @tales[story].has_picture) {
        return false
      }

      if until is some(hour) and hour <= max(@now, @tales[story].release) { return false }
      for edit pin in @draft {
        if pin?.story == story { pin = none }
      }

      @draft[slot] = Choice { story, until }
    }
    :unpin(slot) => return @draft[slot].take() is not none
    :publish => @publish()
    :amend(story, tale) => {
      if @withdrawn.has(story) { return false }
      @tales[story] = tale
    }
    :withdraw(story) => @withdrawn.push(story)
    :breaking(story) => {
      if not @is_out(story, @now) { return false }
      @breaking = story
    }
    :lift => return @breaking.take() is not none
    :wait => @now += 1
  }

  if @breaking is some(story) and not @is_out(story, @now) { @breaking = none }
  true
}

// Publishes the draft, and opens another.
fn Model.publish(edit self) {
  @live = @draft
  for slot, pin in @live {
    if pin is some(choice)
        and (@withdrawn.has(choice.story) or (choice.until else @now + 1) <= @now) {
      @draft[slot] = none
    }
  }
}

// ## The same steps, as commands

fn address(slot: SlotId) -> Text { "p{slot / 2}.{slot % 2 + 1}" }

fn details(tale: Tale) -> Text {
  picture = if tale.has_picture { "yes" } else { "no" }
  priority = if tale.is_major { 9 } else { 1 }
  "topics={tale.topic.name} priority={priority} picture={picture} release={noon + tale.release * 1h}"
}

fn desk_like(model: Model) -> Desk {
  var desk = Desk {}
  for story, tale in model.tales { desk.run(["FILE s{story} {details(tale)} : Story"]) }

  desk.run(["DRAFT"])
  for number, part in model.parts {
    slots = part.pictures.map(picture => if picture { "picture" } else { "text" }).join(",")
    fresh = if part.is_fresh { "2h" } else { "any" }
    desk.run(["SECTION p{number} slots={slots} topics={part.topic?.name else ""} fresh={fresh}"])
  }

  desk.run(["PUBLISH", "DRAFT"])
  desk
}

fn take_step(edit desk: Desk, step: Step) -> Bool {
  line: Text = match step {
    :pin(slot, story, none, _) => "PIN {address(slot)} s{story}"
    :pin(slot, story, some(hours), _) => "PIN {address(slot)} s{story} until=+{hours}h"
    :unpin(slot) => "UNPIN {address(slot)}"
    :amend(story, tale) => "AMEND s{story} {details(tale)}"
    :withdraw(story) => "WITHDRAW s{story}"
    :breaking(story) => "BREAKING s{story}"
    :lift => "LIFT"
    :publish => {
      desk.run(["PUBLISH", "DRAFT"])
      return true
    }
    :wait => {
      desk.now += 1h
      return true
    }
  }

  desk.send(line).starts_with("OK ")
}

fn slugs(rows: [StoryId?]) -> Text {
  rows.map(row => if row is some(story) { "s{story}" } else { "-" }).join(" ")
}

test "the desk agrees with the model, and can explain every slot and story" (
  tales: [Tale; story_count],
  parts: [Part; 3],
  steps: List<Step>,
  ahead: Delay,
) {
  var model = Model { tales, parts }
  var desk = desk_like(model)
  for step in steps {
    expect take_step(edit desk, step) == model.take_step(step)
    if step is :pin(_, _, _, true) {
      expect take_step(edit desk, :publish) == model.take_step(:publish)
    }

    expect desk.slugs("PAGE +{ahead}h") == slugs(model.page(model.live, model.now + ahead))
    expect desk.slugs("PREVIEW +{ahead}h") == slugs(model.page(model.draft, model.now + ahead))
  }

  rows = model.page(model.live, model.now + ahead)
  for slot, row in rows.last_items(6) {
    summary = if row is some(story) {
      "s{story} is in {address(slot)}"
    } else {
      "{address(slot)} is empty"
    }

    expect desk.send("WHY {address(slot)} +{ahead}h").starts_with("OK {summary}\n  ")
  }

  for story in 0..story_count {
    verb = if rows.has(StoryId(story)) { "is in" } else { "isn't on" }
    expect desk.send("WHY s{story} +{ahead}h").starts_with("OK s{story} {verb} ")
  }
}
