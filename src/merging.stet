// Lays a draft's changes over the live layout. A change that clashes gives way.
part merge_terms

import ./changes { Change, Setting, Side }
import ./layouts { Address, Layout, Pin, Section }
import ./names { Name }

// The draft is `mine`. Both it and `live` came from `start`.
pub data Sides {
  start: Layout,
  mine: Side,
  live: Side,
  pictured: Set<Name>,  // those of the two sides' pinned stories that have a picture
}

pub data Merged { layout: Layout, clashes: List<Change> }

pub fn Sides.merge(self) -> Merged {
  // **No published change is undone.**
  claim every name: Name { keeps_add(@start, @live.layout, result.layout, name) }
  claim every name: Name { keeps_drop(@start, @live.layout, result.layout, name) }
  claim every name: Name {
    every setting: Setting {
      keeps_set(@start, @live.layout, result.layout, name, setting)
    }
  }

  // The sections only differ from the live ones where I changed them.
  claim every name: Name {
    every setting: Setting { @follows_live(result.layout, name, setting) }
  }

  // A live pin stands, with its editor, unless only I changed it. Any other pin is such a change.
  claim every address, pin in @live.layout.pins {
    result.layout.pins.get(address) == pin or @is_changed_only_by_me(address, pin)
  }

  claim every address, pin in result.layout.pins {
    @live.layout.pins.get(address) == pin
      or (@mine.layout.pins.get(address) == pin
        and not @is_as_it_was(address, pin, @mine)
        and has_same_pin(@start, @live.layout, pin.slug)
        and not @live.hidden_changes.has(pin.slug))
  }

  // **Each change of mine is kept, or named as a clash.**
  claim every name: Name {
    keeps_add(@start, @mine.layout, result.layout, name) or result.clashes.has(:add(name))
  }

  claim every name: Name {
    keeps_drop(@start, @mine.layout, result.layout, name) or result.clashes.has(:drop(name))
  }

  claim every name: Name {
    every setting: Setting {
      keeps_set(@start, @mine.layout, result.layout, name, setting)
        or result.clashes.has(:set(name, setting))
    }
  }

  claim every address, pin in @mine.layout.pins {
    @is_as_it_was(address, pin, @mine)
      or has_pin(result.layout, address, pin)
      or result.clashes.has(:pin(pin.slug))
  }

  claim every slug: Name {
    if @is_unpinned_by_me(slug) {
      not result.layout.has_pin_for(slug) or result.clashes.has(:unpin(slug))
    }
  }

  // **Nor is either side's new order of sections undone, unless it's mine and named as a clash.**
  // My order leaves out any section of mine that was dropped.
  tested claim keeps_order(@start, @live.layout, result.layout, [])
  tested claim keeps_order(@start, @mine.layout, result.layout, result.clashes)
    or result.clashes.has(:order)

  // **A section that was published since the start still follows the same live section, or none.**
  tested claim every section in @live.layout.sections {
    @start.section(section.name) is not none
      or name_above(section.name, result.layout, @live.layout)
        == name_above(section.name, @live.layout, result.layout)
  }

  (kept, clashes) = @settle()
  layout = @layout(kept)
  prove every name: Name { @keeps_sections(layout, clashes, name) }

  prove every name: Name {
    every setting: Setting { @keeps_setting(layout, clashes, name, setting) }
  } by {
    setting_is_merged(self, kept, clashes, layout, name, setting)
  }

  proof pins_are_merged(self, kept, clashes, layout)
  Merged { layout, clashes }
}

// Returns the changes to make, and those that clash.
fn Sides.settle(self) -> (Set<Change>, List<Change>) {
  claim every change: Change { @is_settled(change, result.0, result.1) }
  claim @has_room_for_pins(result.0)

  wanted = changes.between(@start, @mine).filter(change => not @is_made_by_both(change))
  var kept = Set.of(wanted.filter(change => not @is_contradicted(change)))
  @give_way(edit kept)
  (kept, wanted.filter(change => not kept.has(change)))
}

// ## Changes to the same thing

fn Sides.is_published(self, change: Change) -> Bool { @live.has_made(change, @start) }

// This is only asked of a change of mine.
fn Sides.is_made_by_both(self, change: Change) -> Bool {
  match change {
    // Two sections that were added are never the same one, and an order also places new sections.
    :add(_) | :order => false
    :drop(_) | :unpin(_) => @is_published(change)
    :set(name, setting) => @is_published(change)
      and not changes.settings_differ(@live.layout, @mine.layout, name, setting)
    :pin(slug) => @is_published(change)
      and @mine.layout.address_of(slug) is some(address)
      and changes.pins_match(@live.layout, @mine.layout, address)
  }
}

// This is only asked of a change that wasn't made by both.
fn Sides.is_contradicted(self, change: Change) -> Bool {
  match change {
    :add(_) => @is_published(change)
    :drop(name) => Setting.all.any(setting => @is_published(:set(name, setting)))
    :set(name, _) => @is_published(change) or @is_published(:drop(name))
    :order =>
      @is_published(change) and changes.orders_differ(@live.layout.section_names(), @my_order())
    :pin(slug) | :unpin(slug) => @is_published(:pin(slug)) or @is_published(:unpin(slug))
  }
}

// If both sides added a section, mine gives way, and so does the place that I gave it.
fn Sides.my_order(self) -> List<Name> {
  @mine.layout.section_names().filter(name => not @is_published(:add(name)))
}

// ## Pins that don't fit

// Giving way only brings back more of the live layout, so it never makes room for another change.
fn Sides.give_way(self, edit kept: Set<Change>) {
  claim every change in kept { (old kept).has(change) }
  claim @has_room_for_pins(kept)

  loop {
    misfits = @misfits(kept)
    if not kept.has_any(misfits) { return }
    kept.remove_all(misfits)
  }
}

// Returns the changes to blame. Each side fits by itself, so a pin of mine can only be up against
// the live layout, and a live pin against what I did to its section.
fn Sides.misfits(self, kept: Set<Change>) -> Set<Change> {
  claim every address, pin in @mine.layout.pins {
    if kept.has(:pin(pin.slug))
        and @live.layout.pins.get(address) is some(rival)
        and stands(rival, kept) {
      result.has(:pin(pin.slug))
    }
  }

  var misfits = Set<Change>()
  for address, pin in @mine.layout.pins {
    if not kept.has(:pin(pin.slug)) { continue }
    is_taken = @live.layout.pins.get(address) is some(rival) and stands(rival, kept)
    if is_taken or not @fits(pin.slug, address, kept) { misfits.add(:pin(pin.slug)) }
  }

  for address, pin in @live.layout.pins {
    if stands(pin, kept) and not @fits(pin.slug, address, kept) {
      misfits.extend([:drop(address.section), :set(address.section, :slots)])
    }
  }

  misfits
}

// A live pin stands unless the draft has changed it.
fn stands(pin: Pin, kept: Set<Change>) -> Bool {
  not kept.has(:pin(pin.slug)) and not kept.has(:unpin(pin.slug))
}

fn Sides.fits(self, slug: Name, address: Address, kept: Set<Change>) -> Bool {
  name = address.section
  has_my_slots = kept.has(:add(name)) or kept.has(:drop(name)) or kept.has(:set(name, :slots))
  match if has_my_slots { @mine.layout.kind_at(address) } else { @live.layout.kind_at(address) } {
    none => false
    some(:text) => true
    some(:picture) => @pictured.has(slug)
      or has_in_picture_slot(@mine.layout, slug, address)
      or has_in_picture_slot(@live.layout, slug, address)
  }
}

fn has_in_picture_slot(layout: Layout, slug: Name, address: Address) -> Bool {
  layout.pins.get(address)?.slug == slug and layout.kind_at(address) is some(:picture)
}

// ## The merged layout

fn Sides.layout(self, kept: Set<Change>) -> Layout {
  claim every name: Name { result.section(name) == @section(name, kept) }
  claim @has_pins_for(kept, result.pins)

  Layout.of(@sections(kept), @pins(kept))
}

fn Sides.pins(self, kept: Set<Change>) -> Map<Address, Pin> {
  claim @has_pins_for(kept, result)

  var pins = @live.layout.pins.filter((_, pin) => stands(pin, kept))
  for address, pin in @mine.layout.pins {
    if kept.has(:pin(pin.slug)) { pins[address] = pin }
  }

  pins
}

fn Sides.sections(self, kept: Set<Change>) -> List<Section> {
  claim every section in result { @section(section.name, kept) == section }
  claim every name: Name {
    if @section(name, kept) is some(section) { result.has(section) }
  }

  live = @live.layout.section_names().filter_map(name => @section(name, kept))
  if kept.has(:order) {
    interleave(@my_order().filter_map(name => @section(name, kept)), live)
  } else {
    interleave(live, @mine.layout.section_names().filter_map(name => @section(name, kept)))
  }
}

// Returns none if the section doesn't survive.
fn Sides.section(self, name: Name, kept: Set<Change>) -> Section? {
  if kept.has(:drop(name)) { return none }
  if kept.has(:add(name)) { return @mine.layout.section(name) }
  var section: Section = try @live.layout.section(name)
  if @mine.layout.section(name) is some(mine) {
    if kept.has(:set(name, :slots)) { section.kinds = mine.kinds }
    if kept.has(:set(name, :topics)) { section.rules.topics = mine.rules.topics }
    if kept.has(:set(name, :fresh)) { section.rules.freshness = mine.rules.freshness }
  }

  section
}

// Each of `others` that `ordered` lacks goes straight after the one before it, or first.
fn interleave(take ordered: List<Section>, others: [Section]) -> List<Section> {
  claim every section in result { (old ordered).has(section) or others.has(section) }
  claim every section in old ordered { result.has(section) }
  claim every other in others {
    any section in result { section.name == other.name }
  }

  var sections = ordered, next = 0
  for other in others {
    if sections.find_where(section => section.name == other.name) is some(index) {
      next = index + 1
    } else {
      sections.insert(next, other)
      next += 1
    }
  }

  sections
}
