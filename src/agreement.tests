// Takes the same steps on the desk and on the model in model.tests, and compares them.
import ./fake_desk { Desk }
import ./model {
  address_text, Delay, Editor, Layout, LayoutChange, Model, Pictures, Position, Section, SectionId,
  Slug, Step, Story, story_count, time_of, Topic,
}
import ./model_merges { settings }
import ./model_reasons { Account }

// Random steps would seldom get a pin as far as the live page, so some actions take several.
type Action =
  | step(Step)
  | edit_draft(LayoutChange)
  | pin(slot: u8, slug: Slug, lasts: Delay?)
  | pin_and_publish(slot: u8, slug: Slug, lasts: Delay?)
  | merge
  | publish
  | break_news(Slug)
  | break_and_lift_to(slot: u8, slug: Slug, lasts: Delay?)
  | wait

data Opening { topic: Topic?, is_fresh: Bool, pictures: [Bool; 2] }

data Pair { desk: Desk = Desk {}, model: Model = Model {} }

// ## Steps, as commands

fn details(story: Story) -> Text {
  picture = if story.has_picture { "yes" } else { "no" }
  priority = if story.is_major { 9 } else { 1 }
  "priority={priority} picture={picture} topics={story.topic.name}"
}

fn command_for(step: Step) -> Text {
  match step {
    :file(slug, story) => "FILE s{slug} {details(story)} release={time_of(story.release)} : Story"
    :amend(slug, story) => "AMEND s{slug} {details(story)} release={time_of(story.release)}"
    :withdraw(slug) => "WITHDRAW s{slug}"
    :purge(age) => "PURGE {age}h"
    :open => "DRAFT"
    :change(:section(section, none)) => "SECTION p{section.id} {settings(section)}"
    :change(:section(section, some(position))) =>
      "SECTION p{section.id} {settings(section)} position={position}"
    :change(:drop(section)) => "DROP p{section}"
    :change(:pin(address, slug, none)) => "PIN {address_text(address)} s{slug}"
    :change(:pin(address, slug, some(hours))) =>
      "PIN {address_text(address)} s{slug} until=+{hours}h"
    :change(:unpin(address)) => "UNPIN {address_text(address)}"
    :merge(none) => "MERGE"
    :merge(some(edition)) => "MERGE under={edition}"
    :publish(none) => "PUBLISH"
    :publish(some(edition)) => "PUBLISH over={edition}"
    :discard => "DISCARD"
    :breaking(slug) => "BREAKING s{slug}"
    :lift => "LIFT"
    :lift_to(address, none) => "LIFT to={address_text(address)}"
    :lift_to(address, some(hours)) => "LIFT to={address_text(address)} until=+{hours}h"
  }
}

// Returns the reply's lines, each with single spaces between its words.
fn Pair.send(edit self, editor: Editor, line: Str) -> List<Text> {
  @desk.send_as(editor.name, line).lines().map(row => row.words().list().join(" "))
}

fn Pair.take_step(edit self, editor: Editor, step: Step) {
  reply = @send(editor, command_for(step))
  var clashes = List<Text>()
  if step is :merge(_) and @model.drafts.get(editor) is some(draft) {
    clashes = @model.merged(draft).1.map(change => change.line())
  }

  @model.take_step(editor, step) catch code {
    expect reply[0].starts_with("ERR {code.name} ")
    if code is :clash { expect reply[1..] == clashes }
    return
  }

  expect reply[0].starts_with("OK ")
  if step is :merge(_) { expect reply[1..] == clashes.map(line => "dropped: {line}") }
  if step is :breaking(_) | :lift | :lift_to(_, _) {
    expect reply[1..] == @send(editor, "PAGE")[1..]
  }
}

fn Pair.act(edit self, editor: Editor, action: Action) {
  match action {
    :step(step) => @take_step(editor, step)
    :edit_draft(change) => @take_step(editor, :change(change))
    :pin(slot, slug, lasts) | :pin_and_publish(slot, slug, lasts) => {
      @take_step(editor, :open)
      slots = @model.drafts[editor].layout.slots()
      if slots.is_empty() { return }
      @take_step(editor, :change(:pin(slots[slot % slots.size].address, slug, lasts)))
      if action is :pin_and_publish(_, _, _) { @act(editor, :publish) }
    }
    :merge => {
      for step in [Step.merge(none), :merge(@model.edition)] { @take_step(editor, step) }
    }
    :publish => {
      for step in [Step.publish(none), :publish(@model.edition), :open] { @take_step(editor, step) }
    }
    :break_news(slug) => @take_step(editor, :breaking(slug))
    :break_and_lift_to(slot, slug, lasts) => {
      @take_step(editor, :breaking(slug))
      slots = @model.live.slots()
      if slots.is_empty() { return }
      @take_step(editor, :lift_to(slots[slot % slots.size].address, lasts))
    }
    :wait => {
      @desk.now += 1h
      @model.now += 1
    }
  }
}

// Every story is filed, three sections are live, and both editors have a draft.
fn pair_with(stories: [Story], openings: [Opening]) -> Pair {
  var pair = Pair {}
  for slug, story in stories { pair.take_step(:ann, :file(slug, story)) }

  pair.take_step(:ann, :open)
  for id, opening in openings {
    Opening { topic, is_fresh, pictures } = opening
    section = Section { id, topic, is_fresh, pictures: [pictures[0], pictures[1]] }
    pair.take_step(:ann, :change(:section(section, none)))
  }

  pair.act(:ann, :publish)
  pair.take_step(:bob, :open)
  pair
}

// ## What the desk should say

fn story_lines(model: Model) -> List<Text> {
  model.stories.keys().sorted().map(slug => {
    story = model.stories[slug]
    status = if model.is_out(slug, model.now) {
      "released"
    } else if model.withdrawn.has(slug) {
      "withdrawn"
    } else {
      "embargoed"
    }

    "s{slug} {status} {time_of(story.release)} {details(story)} Story"
  })
}

fn layout_lines(layout: Layout) -> List<Text> {
  layout.sections.map(section => "p{section.id} {settings(section)}")
    + layout.slots().filter_map(slot => {
      pin = try slot.pin
      "{address_text(slot.address)} has s{pin.slug} {pin.describe()}"
    })
}

fn Pair.compare(edit self, ahead: Delay) {
  model = copy @model
  hour = model.now + ahead
  expect @send(:ann, "STORIES")[1..] == story_lines(model)
  live = @send(:ann, "LAYOUT")
  expect live[0].starts_with("OK layout of edition {model.edition} by ")
  expect live[1..] == layout_lines(model.live)
  expect @send(:ann, "PAGE +{ahead}h")[1..] == Account(model, model.live, hour).page_lines()
  for editor in Editor.all {
    listing = @send(editor, "LAYOUT in=draft")
    if model.drafts.get(editor) is some(draft) {
      expect listing[1..] == layout_lines(draft.layout)
      expect @send(editor, "PREVIEW +{ahead}h")[1..]
        == Account(model, draft.layout, hour).page_lines()
      for (line, changes) in [
        ("CHANGES", model.own_edits(draft)),
        ("CHANGES in=live", model.published_edits(draft)),
      ] {
        expect @send(editor, line)[1..] == changes.map(change => change.line())
      }
    } else {
      expect listing[0].starts_with("ERR no_draft ")
    }
  }
}

fn Pair.compare_reasons(edit self, editor: Editor, layout: Layout, source: Str, ahead: Delay) {
  account = Account(@model, layout, @model.now + ahead)
  for index, slot in layout.slots() {
    expect @send(editor, "WHY {address_text(slot.address)} +{ahead}h in={source}")
      == account.why_slot(index)
  }

  for slug in @model.stories.keys() {
    expect @send(editor, "WHY s{slug} +{ahead}h in={source}") == account.why_story(slug)
  }
}

test "the desk agrees with the model, and gives the true reason for every slot and story" (
  stories: [Story; story_count],
  openings: [Opening; 3],
  actions: List<(Editor, Action)>,
  ahead: Delay,
) {
  var pair = pair_with(stories, openings)
  for (editor, action) in actions {
    pair.act(editor, action)
    pair.compare(ahead)
  }

  pair.compare_reasons(:ann, copy pair.model.live, "live", ahead)
  for editor, draft in copy pair.model.drafts {
    pair.compare_reasons(editor, draft.layout, "draft", ahead)
  }
}

// ## Merging

// A small edit, which leaves room for the other editor's to fit or to clash.
type Tweak =
  | slots(SectionId, Pictures)
  | topic(SectionId, Topic?)
  | fresh(SectionId, Bool)
  | move(SectionId, Position)
  | drop(SectionId)
  | pin(slot: u8, slug: Slug, lasts: Delay?)
  | pin_for_good(slot: u8, slug: Slug)
  | unpin(nth: u8)

type Author = ann | bob | both
type Event = wait | withdraw(Slug) | amend(Slug, Story) | purge

fn Event.action(self) -> Action {
  match self {
    :wait => :wait
    :withdraw(slug) => :step(:withdraw(slug))
    :amend(slug, story) => :step(:amend(slug, story))
    :purge => :step(:purge(1))
  }
}

fn Pair.tweak(edit self, editor: Editor, tweak: Tweak) {
  layout = copy @model.drafts[editor].layout
  match tweak {
    :slots(id, _) | :topic(id, _) | :fresh(id, _) | :move(id, _) => {
      var section: Section = layout.sections.first_where(other => other.id == id)
        else Section { id, topic: none, is_fresh: false, pictures: [false] }
      if tweak is :slots(_, pictures) { section.pictures = pictures }
      if tweak is :topic(_, topic) { section.topic = topic }
      if tweak is :fresh(_, is_fresh) { section.is_fresh = is_fresh }
      position: Position? = if tweak is :move(_, to) { to } else { none }
      @act(editor, :edit_draft(:section(section, position)))
    }
    :drop(id) => {
      for pin in layout.pins {
        if pin.address.section == id { @act(editor, :edit_draft(:unpin(pin.address))) }
      }

      @act(editor, :edit_draft(:drop(id)))
    }
    :pin(slot, slug, lasts) => @act(editor, :pin(slot, slug, lasts))
    :pin_for_good(slot, slug) => @act(editor, :pin(slot, slug, none))
    :unpin(nth) => if not layout.pins.is_empty() {
      @act(editor, :edit_draft(:unpin(layout.pins[nth % layout.pins.size].address)))
    }
  }
}

test "two editors' drafts merge as they do in the model" (
  stories: [Story; story_count],
  openings: [Opening; 3],
  first_pins: [(u8, Slug); 4],
  tweaks: [(Author, Tweak); 12],
  events: [Event?; 2],
) {
  var pair = pair_with(stories, openings)
  for (slot, slug) in first_pins { pair.tweak(:ann, :pin_for_good(slot, slug)) }

  pair.act(:ann, :publish)
  pair.act(:bob, :merge)
  for (author, tweak) in tweaks {
    if author is not :bob { pair.tweak(:ann, tweak) }
    if author is not :ann { pair.tweak(:bob, tweak) }
  }

  pair.act(:bob, :publish)
  for event in events.filter_map(event => event) { pair.act(:bob, event.action()) }

  pair.compare(0)
  pair.act(:ann, :merge)
  pair.compare(0)
}

// There are only three stories and three slots to choose from, so pins often meet earlier ones.
type Few = Int where 0 <= it < 3

type Turn =
  | pin(slot: Few, slug: Few, lasts: Delay?)
  | unpin(nth: Few)
  | lift_in_place(nth: Few)
  | merge
  | publish
  | wait

test "pins that are taken off, run out or are renewed by a lift are merged as they are in the model" (
  stories: [Story; story_count],
  openings: [Opening; 3],
  first_pins: [Delay; 3],
  turns: [(Editor, Turn); 16],
) {
  var pair = pair_with(stories, openings)
  for slug, lasts in first_pins { pair.tweak(:ann, :pin(u8(slug), slug, lasts)) }

  pair.act(:ann, :publish)
  pair.act(:bob, :merge)
  for (editor, turn) in turns {
    match turn {
      :pin(slot, slug, lasts) => pair.tweak(editor, :pin(u8(slot), slug, lasts))
      :unpin(nth) => pair.tweak(editor, :unpin(u8(nth)))
      :lift_in_place(nth) => if (copy pair.model.live.pins).get(nth) is some(pin) {
        lasts = pin.until.map(hour => max(hour - pair.model.now, 0))
        pair.take_step(editor, :breaking(pin.slug))
        pair.take_step(editor, :lift_to(pin.address, lasts))
      }
      :merge => pair.act(editor, :merge)
      :publish => pair.act(editor, :publish)
      :wait => pair.act(editor, :wait)
    }

    pair.compare(0)
  }
}

// ## Lifting to a slot

data Lift { editor: Editor, slot: Few, slug: Few, lasts: Delay?, then: Event? }

test "a run of lifts to slots goes as it does in the model" (
  stories: [Story; story_count],
  openings: [Opening; 3],
  lifts: [Lift; 6],
) {
  var pair = pair_with(stories, openings)
  for lift in lifts {
    pair.act(lift.editor, :break_and_lift_to(u8(lift.slot), lift.slug, lift.lasts))
    if lift.then is some(event) { pair.act(lift.editor, event.action()) }
    pair.compare(0)
  }

  pair.act(:bob, :merge)
  pair.compare(0)
}
