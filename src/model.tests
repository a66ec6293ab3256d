// A slow, plain model of the desk, which agreement.tests compares it with. The model has the desk's
// words for things, but its own types for them, and calls none of the desk's code. Slugs and
// sections' names are numbers, times are whole hours, and there are few of each, so that they often
// collide.
import ./fake_desk { noon }
import ./model_merges { Edit, edits }
import ./replies { Code }

pub const story_count = 7

pub type Slug = Int where 0 <= it < story_count
pub type SectionId = Int where 0 <= it < 4
pub type Hour = Int where -3 <= it <= 2
pub type Delay = Int where 0 <= it <= 3
pub type Age = Int where 1 <= it <= 3
pub type Position = Int where 1 <= it <= 4
pub type Pictures = List<Bool> where 1 <= it.size <= 3  // whether each slot needs one
pub type Topic = news | sport
pub type Editor = ann | bob

pub data Story { topic: Topic, is_major: Bool, release: Hour, has_picture: Bool }

// If it `is_fresh`, it takes stories up to two hours old.
pub data Section { id: SectionId, topic: Topic?, is_fresh: Bool, pictures: Pictures }

pub data Address { section: SectionId, index: Int where 0 <= it < 3 }
pub data Pin { address: Address, slug: Slug, until: Int?, editor: Editor }
pub data Layout { sections: List<Section> = [], pins: List<Pin> = [] }
pub data Breaking { slug: Slug, editor: Editor, since: Int }

// `watched` has the pins that were running when the draft started, and `taken_off` those of them
// that it removed or shortened before they ended.
pub data Draft {
  base: Int,
  start: Layout,
  layout: Layout,
  watched: List<Pin>,
  taken_off: List<Pin> = [],
}

// An edition that has been replaced, with when that was and what the next one took off or lifted.
pub data Replaced { layout: Layout, hour: Int, taken_off: List<Pin> = [], lifted: Slug? = none }

// A slot, with all that the layout says about it.
pub data Slot { address: Address, section: Section, needs_picture: Bool, pin: Pin? }

pub type Step =
  | file(slug: Slug, story: Story)
  | amend(slug: Slug, story: Story)
  | withdraw(slug: Slug)
  | purge(age: Age)
  | open
  | change(LayoutChange)
  | merge(under: Int?)
  | publish(over: Int?)
  | discard
  | breaking(slug: Slug)
  | lift
  | lift_to(address: Address, lasts: Delay?)

pub type LayoutChange =
  | section(section: Section, position: Position?)
  | drop(section: SectionId)
  | pin(address: Address, slug: Slug, lasts: Delay?)
  | unpin(address: Address)

pub data Model {
  stories: Map<Slug, Story> = Map(),
  withdrawn: List<Slug> = [],
  edition: Int = 0,
  live: Layout = Layout {},
  history: List<Replaced> = [],
  drafts: Map<Editor, Draft> = Map(),
  breaking: Breaking? = none,
  now: Int = 0,
}

// ## As the desk prints them

pub fn address_text(address: Address) -> Text { "p{address.section}.{address.index + 1}" }

pub fn time_of(hour: Int) -> Text { "{noon + hour * 1h}".replace(".000Z", "Z") }

pub fn Pin.describe(self) -> Text {
  "pinned by {@editor.name}{@until.map(hour => " until {time_of(hour)}") else ""}"
}

// ## Pages

pub fn Layout.slots(self) -> List<Slot> {
  var slots = List<Slot>()
  for section in @sections {
    for index, needs_picture in section.pictures {
      address = Address { section: section.id, index }
      pin = @pins.first_where(chosen => chosen.address == address)
      slots.push(Slot { address, section, needs_picture, pin })
    }
  }

  slots
}

pub fn Pin.has_ended(self, hour: Int) -> Bool { @until is some(until) and hour >= until }

pub fn Model.is_out(self, slug: Slug, hour: Int) -> Bool {
  @stories[slug].release <= hour and not @withdrawn.has(slug)
}

pub fn Model.may_show(self, slug: Slug, slot: Slot, hour: Int) -> Bool {
  @is_out(slug, hour) and (@stories[slug].has_picture or not slot.needs_picture)
}

pub fn Model.may_fill(self, slug: Slug, slot: Slot, hour: Int) -> Bool {
  @may_show(slug, slot, hour)
    and (slot.section.topic is none or slot.section.topic == @stories[slug].topic)
    and (not slot.section.is_fresh or hour <= @stories[slug].release + 2)
}

// Returns the stories, best first.
pub fn Model.ranking(self) -> List<Slug> {
  @stories.keys().sorted_by(slug => (not @stories[slug].is_major, -@stories[slug].release, slug))
}

// A page has the story in each slot, or none.
pub data Page { rows: List<Slug?>, banner: Slug? = none, pushed_off: Slug? = none }

pub fn Page.shows(self, slug: Slug) -> Bool { @rows.has(slug) or @banner == slug }

pub fn Model.pinned_in(self, slot: Slot, hour: Int) -> Slug? {
  pin = try slot.pin
  if not pin.has_ended(hour) and @may_show(pin.slug, slot, hour) { pin.slug } else { none }
}

fn Model.fill(self, edit rows: List<Slug?>, layout: Layout, barred: [Slug?], hour: Int) {
  slots = layout.slots()
  for section in layout.sections {
    for needs_picture in [true, false] {
      for index, slot in slots {
        if slot.section == section and slot.needs_picture == needs_picture and rows[index] is none {
          rows[index] = @ranking().first_where(slug => {
            @may_fill(slug, slot, hour) and not rows.has(slug) and not barred.has(slug)
          })
        }
      }
    }
  }
}

pub fn Model.normal_rows(self, layout: Layout, hour: Int) -> List<Slug?> {
  var rows = layout.slots().map(slot => @pinned_in(slot, hour))
  @fill(edit rows, layout, [], hour)
  rows
}

pub fn Model.page(self, layout: Layout, hour: Int) -> Page {
  normal = @normal_rows(layout, hour)
  var page = Page { rows: normal }
  top = @breaking?.slug else return page

  if normal.find(top) is some(index) { page.rows[index] = none }
  slots = layout.slots()
  if slots.first() is some(first) and @may_show(top, first, hour) {
    page.pushed_off = @push_down(edit page.rows, top, 0, slots, hour)
  } else {
    page.banner = top
  }

  @fill(edit page.rows, layout, normal + [top], hour)
  page
}

// Returns the story that's left without a slot.
fn Model.push_down(
  self,
  edit rows: List<Slug?>,
  slug: Slug,
  index: Int,
  slots: [Slot],
  hour: Int,
) -> Slug? {
  displaced = try replace(edit rows[index], slug)
  for lower in index + 1..slots.size {
    slot = slots[lower]
    is_exempt = @pinned_in(slots[index], hour) == displaced and slot.section == slots[index].section
    if @may_fill(displaced, slot, hour) or (is_exempt and @may_show(displaced, slot, hour)) {
      return @push_down(edit rows, displaced, lower, slots, hour)
    }
  }

  displaced
}

// ## Steps

// Fails with the code that the desk should refuse the step with, and then changes nothing.
pub fn Model.take_step(edit self, editor: Editor, step: Step) {
  match step {
    :file(slug, story) => {
      if @stories.has(slug) { fail Code.exists }
      @stories[slug] = story
    }
    :amend(slug, story) => {
      @check_usable(slug)
      @stories[slug] = story
    }
    :withdraw(slug) => {
      if not @stories.has(slug) { fail Code.missing }
      @withdrawn.push(slug)
    }
    :purge(age) => @purge(age)
    :open => @open(editor)
    :change(change) => @change(editor, change)
    :merge(under) => @merge(editor, under)
    :publish(over) => @publish(editor, over)
    :discard => if @drafts.swap_remove(editor) is none { fail Code.no_draft }
    :breaking(slug) => {
      @check_usable(slug)
      if not @is_out(slug, @now) { fail Code.embargoed }
      if @breaking?.slug != slug { @breaking = Breaking { slug, editor, since: @now } }
    }
    :lift => if @breaking.take() is none { fail Code.missing }
    :lift_to(address, lasts) => @lift_to(editor, address, lasts)
  }

  if @breaking is some(breaking) and not @is_out(breaking.slug, @now) { @breaking = none }
}

fn Model.check_usable(self, slug: Slug) {
  if not @stories.has(slug) { fail Code.missing }
  if @withdrawn.has(slug) { fail Code.withdrawn }
}

fn Model.purge(edit self, age: Age) {
  pins = @live.pins
    + @drafts.values().flat_map(draft => draft.layout.pins + draft.start.pins + draft.watched)
  page = @page(@live, @now)
  for slug in @stories.keys() {
    is_needed = pins.any(pin => pin.slug == slug) or page.shows(slug) or page.pushed_off == slug
    if not is_needed and (@withdrawn.has(slug) or @stories[slug].release + age < @now) {
      _ = @stories.swap_remove(slug)
      @withdrawn.retain(other => other != slug)
    }
  }
}

fn Model.open(edit self, editor: Editor) {
  if @drafts.has(editor) { return }
  layout = @in_force(@live)
  @drafts[editor] = Draft { base: @edition, start: @live, layout, watched: layout.pins }
}

fn Model.change(edit self, editor: Editor, change: LayoutChange) {
  var draft: Draft = @drafts.get(editor) else fail Code.no_draft
  draft.layout = @changed(draft.layout, editor, change)
  draft.note_taken_off(@now)
  @drafts[editor] = draft
}

fn Model.merge(edit self, editor: Editor, under: Int?) {
  if under is some(edition) and edition < 0 { fail Code.usage }
  earlier = @drafts.get(editor) else fail Code.no_draft
  if (under else @edition) != @edition { fail Code.stale }
  (layout, clashes) = @merged(earlier)
  if under is none and not clashes.is_empty() { fail Code.clash }

  var draft = Draft { base: @edition, start: @live, layout, watched: @in_force(@live).pins }
  @carry_over(edit draft, earlier)
  draft.note_taken_off(@now)
  @drafts[editor] = draft
}

fn Model.publish(edit self, editor: Editor, over: Int?) {
  if over is some(edition) and edition < 0 { fail Code.usage }
  draft = @drafts.get(editor) else fail Code.no_draft
  if (over else draft.base) != @edition { fail Code.stale }
  @history.push(Replaced { layout: @live, hour: @now, taken_off: draft.taken_off })
  @live = draft.layout
  @edition += 1
  _ = @drafts.swap_remove(editor)
}

fn Model.lift_to(edit self, editor: Editor, address: Address, lasts: Delay?) {
  slug = @breaking?.slug else fail Code.missing
  layout = @changed(@live, editor, :pin(address, slug, lasts))
  for pin in @in_force(@live).pins {
    is_same = pin.address == address and pin.slug == slug
    is_cut_short = lasts is some(hours) and not pin.has_ended(@now + hours)
    if (pin.address == address or pin.slug == slug) and (not is_same or is_cut_short) {
      fail Code.pinned
    }
  }

  @history.push(Replaced { layout: @live, hour: @now, lifted: slug })
  @live = layout
  @edition += 1
  @breaking = none
}

fn Model.changed(self, take earlier: Layout, editor: Editor, change: LayoutChange) -> Layout {
  var layout = earlier
  match change {
    :section(section, position) => {
      pins = layout.pins.filter(pin => pin.address.section == section.id)
      if pins.any(pin => pin.address.index >= section.pictures.size) { fail Code.pinned }

      usual = layout.sections.find_where(other => other.id == section.id) else layout.sections.size
      layout.sections.retain(other => other.id != section.id)
      index = position.map(number => number - 1) else usual
      if index > layout.sections.size { fail Code.usage }
      layout.sections.insert(index, section)
    }
    :drop(id) => {
      if not layout.sections.any(section => section.id == id) { fail Code.missing }
      if layout.pins.any(pin => pin.address.section == id) { fail Code.pinned }
      layout.sections.retain(section => section.id != id)
    }
    :pin(address, slug, lasts) => {
      @check_usable(slug)
      slot = layout.slots().first_where(each => each.address == address) else fail Code.missing
      if slot.needs_picture and not @stories[slug].has_picture { fail Code.no_picture }
      chosen = Pin { address, slug, until: lasts.map(hours => @now + hours), editor }
      if chosen.has_ended(@now) { fail Code.past }
      if chosen.has_ended(@stories[slug].release) { fail Code.embargoed }
      layout.pins.retain(pin => pin.address != address and pin.slug != slug)
      layout.pins.push(chosen)
    }
    :unpin(address) => {
      if not layout.pins.any(pin => pin.address == address) { fail Code.missing }
      layout.pins.retain(pin => pin.address != address)
    }
  }

  layout
}

// ## What each side has changed

pub fn Model.in_force(self, layout: Layout) -> Layout {
  pins = layout.pins.filter(pin => not pin.has_ended(@now) and not @withdrawn.has(pin.slug))
  Layout { ..layout, pins }
}

pub fn Model.own_edits(self, draft: Draft) -> List<Edit> {
  edits(@starting_with(draft, draft.taken_off), @in_force(draft.layout))
}

pub fn Model.published_edits(self, draft: Draft) -> List<Edit> {
  live = @in_force(@live)
  var start = @starting_with(draft, draft.watched.filter(pin => not @lasted(pin)))

  // A lift's pin is new, even if the draft started with one just like it.
  lifted = live.pins.filter(pin => @was_lifted(pin.slug, draft.base))
  start.pins.retain(pin => not has_pin_for(lifted, pin.slug))
  edits(start, live)
}

// A pin that was taken off never expires from the layout that the draft started from.
fn Model.starting_with(self, draft: Draft, taken_off: [Pin]) -> Layout {
  start = @in_force(draft.start)
  Layout { ..start, pins: start.pins + taken_off.filter(pin => not @withdrawn.has(pin.slug)) }
}

pub fn Model.merged(self, draft: Draft) -> (Layout, List<Edit>) {
  (own, theirs) = (@own_edits(draft), @published_edits(draft))
  model_merges.merged(self, own, theirs, @in_force(draft.layout), @in_force(@live))
}

// ## Pins that were taken off or lifted

// A watched pin is taken off if the draft has none that lasts as long. That's settled for good once
// the pin has ended.
fn Draft.note_taken_off(edit self, hour: Int) {
  @taken_off = @watched.filter(pin => {
    if pin.has_ended(hour) { return @taken_off.has(pin) }
    pin.until is not none and not @layout.pins.any(other => lasts_as_long(other, pin))
  })
}

// A merged draft goes on watching a pin that ran out, if it took that off or still pins its story.
fn Model.carry_over(self, edit merged: Draft, earlier: Draft) {
  running = @in_force(@live).pins
  for pin in earlier.watched {
    if @withdrawn.has(pin.slug) or not @lasted(pin) or has_pin_for(running, pin.slug) { continue }
    was_taken_off = earlier.taken_off.has(pin)
    if was_taken_off { merged.taken_off.push(pin) }
    if was_taken_off or has_pin_for(merged.layout.pins, pin.slug) { merged.watched.push(pin) }
  }
}

// The story's last live pin was to last as long as this one, and nobody took it off before it
// ended.
fn Model.lasted(self, pin: Pin) -> Bool {
  if has_pin_for(@live.pins, pin.slug) { return @live.pins.any(last => lasts_as_long(last, pin)) }
  for replaced in @history.reversed() {
    if has_pin_for(replaced.taken_off, pin.slug) { return false }
    last = replaced.layout.pins.first_where(other => other.slug == pin.slug) else continue
    return last.has_ended(replaced.hour) and lasts_as_long(last, pin)
  }

  panic("a watched pin was once live")
}

// A lift has pinned the story since that edition, and it has stayed pinned.
fn Model.was_lifted(self, slug: Slug, since: Int) -> Bool {
  for replaced in @history[since..].reversed() {
    if replaced.lifted == slug { return true }
    if not has_pin_for(replaced.layout.pins, slug) { return false }
  }

  false
}

fn has_pin_for(pins: [Pin], slug: Slug) -> Bool { pins.any(pin => pin.slug == slug) }

fn lasts_as_long(pin: Pin, other: Pin) -> Bool {
  pin.slug == other.slug and match (pin.until, other.until) {
    (none, _) => true
    (some(_), none) => false
    (some(end), some(other_end)) => end >= other_end
  }
}
