// Takes the same steps on the desk and on the model in model.tests, and compares them.
import ./fake_desk { Desk }
import ./model {
  address, Delay, Editor, Model, Part, PartId, Pictures, Plan, Position, PlanChange, Step,
  story_count, StoryId, Tale, time_of, Topic,
}
import ./model_merges { settings }
import ./model_reasons { Account }

// Random steps would seldom get a pin as far as the live page, so some actions take several.
type Action =
  | step(Step)
  | edit_draft(PlanChange)
  | pin(slot: u8, story: StoryId, lasts: Delay?)
  | pin_and_publish(slot: u8, story: StoryId, lasts: Delay?)
  | merge
  | publish
  | break_news(StoryId)
  | break_and_lift_to(slot: u8, story: StoryId, lasts: Delay?)
  | wait

data Opening { topic: Topic?, is_fresh: Bool, pictures: [Bool; 2] }

data Pair { desk: Desk = Desk {}, model: Model = Model {} }

// ## Steps, as commands

fn details(tale: Tale) -> Text {
  picture = if tale.has_picture { "yes" } else { "no" }
  priority = if tale.is_major { 9 } else { 1 }
  "priority={priority} picture={picture} topics={tale.topic.name}"
}

fn command_for(step: Step) -> Text {
  match step {
    :file(story, tale) => "FILE s{story} {details(tale)} release={time_of(tale.release)} : Story"
    :amend(story, tale) => "AMEND s{story} {details(tale)} release={time_of(tale.release)}"
    :withdraw(story) => "WITHDRAW s{story}"
    :purge(age) => "PURGE {age}h"
    :open => "DRAFT"
    :change(:section(part, none)) => "SECTION p{part.id} {settings(part)}"
    :change(:section(part, some(position))) =>
      "SECTION p{part.id} {settings(part)} position={position}"
    :change(:drop(part)) => "DROP p{part}"
    :change(:pin(place, story, none)) => "PIN {address(place)} s{story}"
    :change(:pin(place, story, some(hours))) => "PIN {address(place)} s{story} until=+{hours}h"
    :change(:unpin(place)) => "UNPIN {address(place)}"
    :merge(none) => "MERGE"
    :merge(some(edition)) => "MERGE under={edition}"
    :publish(none) => "PUBLISH"
    :publish(some(edition)) => "PUBLISH over={edition}"
    :discard => "DISCARD"
    :breaking(story) => "BREAKING s{story}"
    :lift => "LIFT"
    :lift_to(place, none) => "LIFT to={address(place)}"
    :lift_to(place, some(hours)) => "LIFT to={address(place)} until=+{hours}h"
  }
}

// Returns the reply's lines, each with single spaces between its words.
fn Pair.send(edit self, editor: Editor, line: Str) -> List<Text> {
  @desk.send_as(editor.name, line).lines().map(row => row.words().list().join(" "))
}

fn Pair.take_step(edit self, editor: Editor, step: Step) {
  reply = @send(editor, command_for(step))
  var clashes = List<Text>()
  if step is :merge(_) and @model.drafts.get(editor) is some(draft) {
    clashes = @model.merged(draft).1.map(change => change.line())
  }

  @model.take_step(editor, step) catch code {
    expect reply[0].starts_with("ERR {code.name} ")
    if code is :clash { expect reply[1..] == clashes }
    return
  }

  expect reply[0].starts_with("OK ")
  if step is :merge(_) { expect reply[1..] == clashes.map(line => "dropped: {line}") }
  if step is :breaking(_) | :lift | :lift_to(_, _) {
    expect reply[1..] == @send(editor, "PAGE")[1..]
  }
}

fn Pair.act(edit self, editor: Editor, action: Action) {
  match action {
    :step(step) => @take_step(editor, step)
    :edit_draft(change) => @take_step(editor, :change(change))
    :pin(slot, story, lasts) | :pin_and_publish(slot, story, lasts) => {
      @take_step(editor, :open)
      spots = @model.drafts[editor].plan.spots()
      if spots.is_empty() { return }
      @take_step(editor, :change(:pin(spots[slot % spots.size].place, story, lasts)))
      if action is :pin_and_publish(_, _, _) { @act(editor, :publish) }
    }
    :merge => {
      for step in [Step.merge(none), :merge(@model.edition)] { @take_step(editor, step) }
    }
    :publish => {
      for step in [Step.publish(none), :publish(@model.edition), :open] { @take_step(editor, step) }
    }
    :break_news(story) => @take_step(editor, :breaking(story))
    :break_and_lift_to(slot, story, lasts) => {
      @take_step(editor, :breaking(story))
      spots = @model.live.spots()
      if spots.is_empty() { return }
      @take_step(editor, :lift_to(spots[slot % spots.size].place, lasts))
    }
    :wait => {
      @desk.now += 1h
      @model.now += 1
    }
  }
}

// Every story is filed, three sections are live, and both editors have a draft.
fn pair_with(tales: [Tale], openings: [Opening]) -> Pair {
  var pair = Pair {}
  for story, tale in tales { pair.take_step(:ann, :file(story, tale)) }

  pair.take_step(:ann, :open)
  for id, opening in openings {
    Opening { topic, is_fresh, pictures } = opening
    part = Part { id, topic, is_fresh, pictures: [pictures[0], pictures[1]] }
    pair.take_step(:ann, :change(:section(part, none)))
  }

  pair.act(:ann, :publish)
  pair.take_step(:bob, :open)
  pair
}

// ## What the desk should say

fn story_lines(model: Model) -> List<Text> {
  model.tales.keys().sorted().map(story => {
    tale = model.tales[story]
    status = if model.is_out(story, model.now) {
      "released"
    } else if model.withdrawn.has(story) {
      "withdrawn"
    } else {
      "embargoed"
    }

    "s{story} {status} {time_of(tale.release)} {details(tale)} Story"
  })
}

fn layout_lines(plan: Plan) -> List<Text> {
  plan.parts.map(part => "p{part.id} {settings(part)}") + plan.spots().filter_map(spot => {
    pin = try spot.pin
    "{address(spot.place)} has s{pin.story} {pin.describe()}"
  })
}

fn Pair.compare(edit self, ahead: Delay) {
  model = copy @model
  hour = model.now + ahead
  expect @send(:ann, "STORIES")[1..] == story_lines(model)
  live = @send(:ann, "LAYOUT")
  expect live[0].starts_with("OK layout of edition {model.edition} by ")
  expect live[1..] == layout_lines(model.live)
  expect @send(:ann, "PAGE +{ahead}h")[1..] == Account(model, model.live, hour).page_lines()
  for editor in Editor.all {
    layout = @send(editor, "LAYOUT in=draft")
    if model.drafts.get(editor) is some(draft) {
      expect layout[1..] == layout_lines(draft.plan)
      expect @send(editor, "PREVIEW +{ahead}h")[1..]
        == Account(model, draft.plan, hour).page_lines()
      for (line, changes) in [
        ("CHANGES", model.own_edits(draft)),
        ("CHANGES in=live", model.published_edits(draft)),
      ] {
        expect @send(editor, line)[1..] == changes.map(change => change.line())
      }
    } else {
      expect layout[0].starts_with("ERR no_draft ")
    }
  }
}

fn Pair.compare_reasons(edit self, editor: Editor, plan: Plan, source: Str, ahead: Delay) {
  account = Account(@model, plan, @model.now + ahead)
  for slot, spot in plan.spots() {
    expect @send(editor, "WHY {address(spot.place)} +{ahead}h in={source}")
      == account.why_slot(slot)
  }

  for story in @model.tales.keys() {
    expect @send(editor, "WHY s{story} +{ahead}h in={source}") == account.why_story(story)
  }
}

test "the desk agrees with the model, and gives the true reason for every slot and story" (
  tales: [Tale; story_count],
  openings: [Opening; 3],
  actions: List<(Editor, Action)>,
  ahead: Delay,
) {
  var pair = pair_with(tales, openings)
  for (editor, action) in actions {
    pair.act(editor, action)
    pair.compare(ahead)
  }

  pair.compare_reasons(:ann, copy pair.model.live, "live", ahead)
  for editor, draft in copy pair.model.drafts {
    pair.compare_reasons(editor, draft.plan, "draft", ahead)
  }
}

// ## Merging

// A small edit, which leaves room for the other editor's to fit or to clash.
type Tweak =
  | slots(PartId, Pictures)
  | topic(PartId, Topic?)
  | fresh(PartId, Bool)
  | move(PartId, Position)
  | drop(PartId)
  | pin(slot: u8, story: StoryId, lasts: Delay?)
  | pin_for_good(slot: u8, story: StoryId)
  | unpin(nth: u8)

type Author = ann | bob | both
type Event = wait | withdraw(StoryId) | amend(StoryId, Tale) | purge

fn Event.action(self) -> Action {
  match self {
    :wait => :wait
    :withdraw(story) => :step(:withdraw(story))
    :amend(story, tale) => :step(:amend(story, tale))
    :purge => :step(:purge(1))
  }
}

fn Pair.tweak(edit self, editor: Editor, tweak: Tweak) {
  plan = copy @model.drafts[editor].plan
  match tweak {
    :slots(id, _) | :topic(id, _) | :fresh(id, _) | :move(id, _) => {
      var part: Part = plan.parts.first_where(other => other.id == id)
        else Part { id, topic: none, is_fresh: false, pictures: [false] }
      if tweak is :slots(_, pictures) { part.pictures = pictures }
      if tweak is :topic(_, topic) { part.topic = topic }
      if tweak is :fresh(_, is_fresh) { part.is_fresh = is_fresh }
      position: Position? = if tweak is :move(_, to) { to } else { none }
      @act(editor, :edit_draft(:section(part, position)))
    }
    :drop(id) => {
      for pin in plan.pins {
        if pin.place.part == id { @act(editor, :edit_draft(:unpin(pin.place))) }
      }

      @act(editor, :edit_draft(:drop(id)))
    }
    :pin(slot, story, lasts) => @act(editor, :pin(slot, story, lasts))
    :pin_for_good(slot, story) => @act(editor, :pin(slot, story, none))
    :unpin(nth) => if not plan.pins.is_empty() {
      @act(editor, :edit_draft(:unpin(plan.pins[nth % plan.pins.size].place)))
    }
  }
}

test "two editors' drafts merge as they do in the model" (
  tales: [Tale; story_count],
  openings: [Opening; 3],
  first_pins: [(u8, StoryId); 4],
  tweaks: [(Author, Tweak); 12],
  events: [Event?; 2],
) {
  var pair = pair_with(tales, openings)
  for (slot, story) in first_pins { pair.tweak(:ann, :pin_for_good(slot, story)) }

  pair.act(:ann, :publish)
  pair.act(:bob, :merge)
  for (author, tweak) in tweaks {
    if author is not :bob { pair.tweak(:ann, tweak) }
    if author is not :ann { pair.tweak(:bob, tweak) }
  }

  pair.act(:bob, :publish)
  for event in events.filter_map(event => event) { pair.act(:bob, event.action()) }

  pair.compare(0)
  pair.act(:ann, :merge)
  pair.compare(0)
}

// There are only three stories and three slots to choose from, so pins often meet earlier ones.
type Few = Int where 0 <= it < 3

type Turn =
  | pin(slot: Few, story: Few, lasts: Delay?)
  | unpin(nth: Few)
  | lift_in_place(nth: Few)
  | merge
  | publish
  | wait

test "pins that are taken off, run out or are renewed by a lift are merged as they are in the model" (
  tales: [Tale; story_count],
  openings: [Opening; 3],
  first_pins: [Delay; 3],
  turns: [(Editor, Turn); 16],
) {
  var pair = pair_with(tales, openings)
  for story, lasts in first_pins { pair.tweak(:ann, :pin(u8(story), story, lasts)) }

  pair.act(:ann, :publish)
  pair.act(:bob, :merge)
  for (editor, turn) in turns {
    match turn {
      :pin(slot, story, lasts) => pair.tweak(editor, :pin(u8(slot), story, lasts))
      :unpin(nth) => pair.tweak(editor, :unpin(u8(nth)))
      :lift_in_place(nth) => if (copy pair.model.live.pins).get(nth) is some(pin) {
        lasts = pin.until.map(hour => max(hour - pair.model.now, 0))
        pair.take_step(editor, :breaking(pin.story))
        pair.take_step(editor, :lift_to(pin.place, lasts))
      }
      :merge => pair.act(editor, :merge)
      :publish => pair.act(editor, :publish)
      :wait => pair.act(editor, :wait)
    }

    pair.compare(0)
  }
}

// ## Lifting to a slot

data Lift { editor: Editor, slot: Few, story: Few, lasts: Delay?, then: Event? }

test "a run of lifts to slots goes as it does in the model" (
  tales: [Tale; story_count],
  openings: [Opening; 3],
  lifts: [Lift; 6],
) {
  var pair = pair_with(tales, openings)
  for lift in lifts {
    pair.act(lift.editor, :break_and_lift_to(u8(lift.slot), lift.story, lift.lasts))
    if lift.then is some(event) { pair.act(lift.editor, event.action()) }
    pair.compare(0)
  }

  pair.act(:bob, :merge)
  pair.compare(0)
}
