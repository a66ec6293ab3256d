// A slow, plain model of the desk, which calls none of the desk's code. Stories and sections are
// numbered, times are whole hours, and there are few of each, so that they often collide.
// agreement.tests compares the desk with it.
import ./fake_desk { noon }
import ./model_merges { Edit, edits }
import ./replies { Code }

pub const story_count = 7

pub type StoryId = Int where 0 <= it < story_count
pub type PartId = Int where 0 <= it < 4
pub type Hour = Int where -3 <= it <= 2
pub type Delay = Int where 0 <= it <= 3
pub type Age = Int where 1 <= it <= 3
pub type Position = Int where 1 <= it <= 4
pub type Pictures = List<Bool> where 1 <= it.size <= 3  // whether each slot needs one
pub type Topic = news | sport
pub type Editor = ann | bob

pub data Tale { topic: Topic, is_major: Bool, release: Hour, has_picture: Bool }
pub data Part { id: PartId, topic: Topic?, is_fresh: Bool, pictures: Pictures }  // Fresh is 2h.
pub data Place { part: PartId, index: Int where 0 <= it < 3 }
pub data Choice { place: Place, story: StoryId, until: Int?, editor: Editor }
pub data Plan { parts: List<Part> = [], pins: List<Choice> = [] }
pub data Flash { story: StoryId, editor: Editor, since: Int }

// `watched` has the pins that were running when the draft started, and `taken_off` those of them
// that it removed or shortened before they ended.
pub data Proposal {
  base: Int,
  start: Plan,
  plan: Plan,
  watched: List<Choice>,
  taken_off: List<Choice> = [],
}

// An edition that has been replaced, with when that was and what the next one took off or lifted.
pub data Replaced { plan: Plan, hour: Int, taken_off: List<Choice> = [], lifted: StoryId? = none }

// A slot, with all that the plan says about it.
pub data Spot { place: Place, part: Part, needs_picture: Bool, pin: Choice? }

pub type Step =
  | file(story: StoryId, tale: Tale)
  | amend(story: StoryId, tale: Tale)
  | withdraw(story: StoryId)
  | purge(age: Age)
  | open
  | change(PlanChange)
  | merge(under: Int?)
  | publish(over: Int?)
  | discard
  | breaking(story: StoryId)
  | lift
  | lift_to(place: Place, lasts: Delay?)

pub type PlanChange =
  | section(part: Part, position: Position?)
  | drop(part: PartId)
  | pin(place: Place, story: StoryId, lasts: Delay?)
  | unpin(place: Place)

pub data Model {
  tales: Map<StoryId, Tale> = Map(),
  withdrawn: List<StoryId> = [],
  edition: Int = 0,
  live: Plan = Plan {},
  history: List<Replaced> = [],
  drafts: Map<Editor, Proposal> = Map(),
  breaking: Flash? = none,
  now: Int = 0,
}

// ## The desk's words for these

pub fn address(place: Place) -> Text { "p{place.part}.{place.index + 1}" }

pub fn time_of(hour: Int) -> Text { "{noon + hour * 1h}".replace(".000Z", "Z") }

pub fn Choice.describe(self) -> Text {
  "pinned by {@editor.name}{@until.map(hour => " until {time_of(hour)}") else ""}"
}

// ## Pages

pub fn Plan.spots(self) -> List<Spot> {
  var spots = List<Spot>()
  for part in @parts {
    for index, needs_picture in part.pictures {
      place = Place { part: part.id, index }
      pin = @pins.first_where(choice => choice.place == place)
      spots.push(Spot { place, part, needs_picture, pin })
    }
  }

  spots
}

pub fn Choice.has_ended(self, hour: Int) -> Bool { @until is some(until) and hour >= until }

pub fn Model.is_out(self, story: StoryId, hour: Int) -> Bool {
  @tales[story].release <= hour and not @withdrawn.has(story)
}

pub fn Model.may_show(self, story: StoryId, spot: Spot, hour: Int) -> Bool {
  @is_out(story, hour) and (@tales[story].has_picture or not spot.needs_picture)
}

pub fn Model.may_fill(self, story: StoryId, spot: Spot, hour: Int) -> Bool {
  @may_show(story, spot, hour)
    and (spot.part.topic is none or spot.part.topic == @tales[story].topic)
    and (not spot.part.is_fresh or hour <= @tales[story].release + 2)
}

// Returns the stories, best first.
pub fn Model.ranking(self) -> List<StoryId> {
  @tales.keys().sorted_by(story => (not @tales[story].is_major, -@tales[story].release, story))
}

// A page has the story in each spot, or none.
pub data Sheet { rows: List<StoryId?>, banner: StoryId? = none, pushed_off: StoryId? = none }

pub fn Sheet.shows(self, story: StoryId) -> Bool { @rows.has(story) or @banner == story }

pub fn Model.pinned_in(self, spot: Spot, hour: Int) -> StoryId? {
  pin = try spot.pin
  if not pin.has_ended(hour) and @may_show(pin.story, spot, hour) { pin.story } else { none }
}

fn Model.fill(self, edit rows: List<StoryId?>, plan: Plan, barred: [StoryId?], hour: Int) {
  spots = plan.spots()
  for part in plan.parts {
    for needs_picture in [true, false] {
      for slot, spot in spots {
        if spot.part == part and spot.needs_picture == needs_picture and rows[slot] is none {
          rows[slot] = @ranking().first_where(story => {
            @may_fill(story, spot, hour) and not rows.has(story) and not barred.has(story)
          })
        }
      }
    }
  }
}

pub fn Model.normal_rows(self, plan: Plan, hour: Int) -> List<StoryId?> {
  var rows = plan.spots().map(spot => @pinned_in(spot, hour))
  @fill(edit rows, plan, [], hour)
  rows
}

pub fn Model.page(self, plan: Plan, hour: Int) -> Sheet {
  normal = @normal_rows(plan, hour)
  var sheet = Sheet { rows: normal }
  top = @breaking?.story else return sheet

  if normal.find(top) is some(slot) { sheet.rows[slot] = none }
  spots = plan.spots()
  if spots.first() is some(first) and @may_show(top, first, hour) {
    sheet.pushed_off = @push_down(edit sheet.rows, top, 0, spots, hour)
  } else {
    sheet.banner = top
  }

  @fill(edit sheet.rows, plan, normal + [top], hour)
  sheet
}

// Returns the story that's left without a slot.
fn Model.push_down(
  self,
  edit rows: List<StoryId?>,
  story: StoryId,
  slot: Int,
  spots: [Spot],
  hour: Int,
) -> StoryId? {
  displaced = try replace(edit rows[slot], story)
  for lower in slot + 1..spots.size {
    spot = spots[lower]
    is_exempt = @pinned_in(spots[slot], hour) == displaced and spot.part == spots[slot].part
    if @may_fill(displaced, spot, hour) or (is_exempt and @may_show(displaced, spot, hour)) {
      return @push_down(edit rows, displaced, lower, spots, hour)
    }
  }

  displaced
}

// ## Steps

// Fails with the code that the desk should refuse the step with, and then changes nothing.
pub fn Model.take_step(edit self, editor: Editor, step: Step) {
  match step {
    :file(story, tale) => {
      if @tales.has(story) { fail Code.exists }
      @tales[story] = tale
    }
    :amend(story, tale) => {
      @check_usable(story)
      @tales[story] = tale
    }
    :withdraw(story) => {
      if not @tales.has(story) { fail Code.missing }
      @withdrawn.push(story)
    }
    :purge(age) => @purge(age)
    :open => if not @drafts.has(editor) {
      plan = @in_force(@live)
      @drafts[editor] = Proposal { base: @edition, start: @live, plan, watched: plan.pins }
    }
    :change(change) => {
      draft = @drafts.get(editor) else fail Code.no_draft
      @drafts[editor].plan = @changed(draft.plan, editor, change)
    }
    :merge(under) => {
      if under is some(edition) and edition < 0 { fail Code.usage }
      draft = @drafts.get(editor) else fail Code.no_draft
      if (under else @edition) != @edition { fail Code.stale }
      (plan, clashes) = @merged(draft)
      if under is none and not clashes.is_empty() { fail Code.clash }
      running = @in_force(@live).pins
      ran_out = draft.watched.filter(pin => {
        not @withdrawn.has(pin.story) and @lasted(pin) and not pins_story(running, pin.story)
      })

      taken_off = ran_out.filter(pin => draft.taken_off.has(pin))
      watched =
        running + ran_out.filter(pin => taken_off.has(pin) or pins_story(plan.pins, pin.story))
      @drafts[editor] = Proposal { base: @edition, start: @live, plan, watched, taken_off }
    }
    :publish(over) => {
      if over is some(edition) and edition < 0 { fail Code.usage }
      draft = @drafts.get(editor) else fail Code.no_draft
      if (over else draft.base) != @edition { fail Code.stale }
      @history.push(Replaced { plan: @live, hour: @now, taken_off: draft.taken_off })
      @live = draft.plan
      @edition += 1
      _ = @drafts.swap_remove(editor)
    }
    :discard => if @drafts.swap_remove(editor) is none { fail Code.no_draft }
    :breaking(story) => {
      @check_usable(story)
      if not @is_out(story, @now) { fail Code.embargoed }
      if @breaking?.story != story { @breaking = Flash { story, editor, since: @now } }
    }
    :lift => if @breaking.take() is none { fail Code.missing }
    :lift_to(place, lasts) => {
      story = @breaking?.story else fail Code.missing
      plan = @changed(@live, editor, :pin(place, story, lasts))
      for pin in @in_force(@live).pins {
        is_same = pin.place == place and pin.story == story
        is_cut_short = lasts is some(hours) and not pin.has_ended(@now + hours)
        if (pin.place == place or pin.story == story) and (not is_same or is_cut_short) {
          fail Code.pinned
        }
      }

      @history.push(Replaced { plan: @live, hour: @now, lifted: story })
      @live = plan
      @edition += 1
      @breaking = none
    }
  }

  if @breaking is some(flash) and not @is_out(flash.story, @now) { @breaking = none }
  if step is :change(_) | :merge(_) {
    edit draft = @drafts[editor]
    draft.taken_off = draft.watched.filter(pin => {
      if pin.has_ended(@now) {
        draft.taken_off.has(pin)
      } else {
        pin.until is not none and not draft.plan.pins.any(other => lasts_as_long(other, pin))
      }
    })
  }
}

fn pins_story(pins: [Choice], story: StoryId) -> Bool { pins.any(pin => pin.story == story) }

fn lasts_as_long(pin: Choice, other: Choice) -> Bool {
  pin.story == other.story and (pin.until else 1_000_000) >= (other.until else 1_000_000)
}

// The story's last live pin was to last as long as this one, and nobody took it off before it
// ended.
fn Model.lasted(self, pin: Choice) -> Bool {
  if pins_story(@live.pins, pin.story) { return @live.pins.any(last => lasts_as_long(last, pin)) }
  for replaced in @history.reversed() {
    if pins_story(replaced.taken_off, pin.story) { return false }
    last = replaced.plan.pins.first_where(other => other.story == pin.story) else continue
    return last.has_ended(replaced.hour) and lasts_as_long(last, pin)
  }

  panic("a watched pin was once live")
}

pub fn Model.in_force(self, plan: Plan) -> Plan {
  pins = plan.pins.filter(pin => not pin.has_ended(@now) and not @withdrawn.has(pin.story))
  Plan { ..plan, pins }
}

pub fn Model.own_edits(self, draft: Proposal) -> List<Edit> {
  edits(@starting_with(draft, draft.taken_off), @in_force(draft.plan))
}

pub fn Model.published_edits(self, draft: Proposal) -> List<Edit> {
  live = @in_force(@live)
  var start = @starting_with(draft, draft.watched.filter(pin => not @lasted(pin)))
  start.pins.retain(
    pin => not (pins_story(live.pins, pin.story) and @was_lifted(pin.story, draft.base))
  )
  edits(start, live)
}

// A lift has pinned the story since that edition, and it has stayed pinned.
fn Model.was_lifted(self, story: StoryId, since: Int) -> Bool {
  for replaced in @history[since..].reversed() {
    if replaced.lifted == story { return true }
    if not pins_story(replaced.plan.pins, story) { return false }
  }

  false
}

// A pin that was taken off never expires from the plan that the draft started from.
fn Model.starting_with(self, draft: Proposal, taken_off: [Choice]) -> Plan {
  start = @in_force(draft.start)
  Plan { ..start, pins: start.pins + taken_off.filter(pin => not @withdrawn.has(pin.story)) }
}

pub fn Model.merged(self, draft: Proposal) -> (Plan, List<Edit>) {
  (own, theirs) = (@own_edits(draft), @published_edits(draft))
  model_merges.merged(self, own, theirs, @in_force(draft.plan), @in_force(@live))
}

fn Model.check_usable(self, story: StoryId) {
  if not @tales.has(story) { fail Code.missing }
  if @withdrawn.has(story) { fail Code.withdrawn }
}

fn Model.purge(edit self, age: Age) {
  pins = @live.pins
    + @drafts.values().flat_map(draft => draft.plan.pins + draft.start.pins + draft.watched)
  sheet = @page(@live, @now)
  for story in @tales.keys() {
    is_needed =
      pins.any(pin => pin.story == story) or sheet.shows(story) or sheet.pushed_off == story
    if not is_needed and (@withdrawn.has(story) or @tales[story].release + age < @now) {
      _ = @tales.swap_remove(story)
      @withdrawn.retain(other => other != story)
    }
  }
}

fn Model.changed(self, take earlier: Plan, editor: Editor, change: PlanChange) -> Plan {
  var plan = earlier
  match change {
    :section(part, position) => {
      if plan.pins.any(pin => pin.place.part == part.id and pin.place.index >= part.pictures.size) {
        fail Code.pinned
      }

      usual = plan.parts.find_where(other => other.id == part.id) else plan.parts.size
      plan.parts.retain(other => other.id != part.id)
      index = position.map(number => number - 1) else usual
      if index > plan.parts.size { fail Code.usage }
      plan.parts.insert(index, part)
    }
    :drop(id) => {
      if not plan.parts.any(part => part.id == id) { fail Code.missing }
      if plan.pins.any(pin => pin.place.part == id) { fail Code.pinned }
      plan.parts.retain(part => part.id != id)
    }
    :pin(place, story, lasts) => {
      @check_usable(story)
      spot = plan.spots().first_where(each => each.place == place) else fail Code.missing
      if spot.needs_picture and not @tales[story].has_picture { fail Code.no_picture }
      choice = Choice { place, story, until: lasts.map(hours => @now + hours), editor }
      if choice.has_ended(@now) { fail Code.past }
      if choice.has_ended(@tales[story].release) { fail Code.embargoed }
      plan.pins.retain(pin => pin.place != place and pin.story != story)
      plan.pins.push(choice)
    }
    :unpin(place) => {
      if not plan.pins.any(pin => pin.place == place) { fail Code.missing }
      plan.pins.retain(pin => pin.place != place)
    }
  }

  plan
}
