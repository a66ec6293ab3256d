// Lays a draft's changes over the live layout. A change that clashes gives way.
import ./changes { Change, Setting }
import ./layouts { Address, Layout, Pin, Section }
import ./names { Name }

// The draft is `mine`. Both it and `live` came from `start`.
pub data Sides {
  start: Layout,
  mine: Layout,
  live: Layout,
  pictured: Set<Name>,  // those of the two sides' pinned stories that have a picture
}

pub data Merged { layout: Layout, clashes: List<Change> }

pub fn Sides.merge(self) -> Merged {
  wanted = changes.between(@start, @mine).filter(change => not @is_made_by_both(change))
  var kept = Set.of(wanted.filter(change => not @is_contradicted(change)))

  // Giving way only brings back more of the live layout, so it never makes room for another change.
  loop {
    misfits = @misfits(kept)
    if not kept.has_any(misfits) { break }
    kept.remove_all(misfits)
  }

  Merged {
    layout: Layout.of(@sections(kept), @pins(kept)),
    clashes: wanted.filter(change => not kept.has(change)),
  }
}

// ## Changes to the same thing

fn Sides.is_published(self, change: Change) -> Bool { change.is_between(@start, @live) }

// Two sections that were added are never the same one, and an order also places the new sections.
fn Sides.is_made_by_both(self, change: Change) -> Bool {
  change is not :add(_) | :order and @is_published(change) and not change.is_between(@live, @mine)
}

// This is only asked of a change that wasn't made by both.
fn Sides.is_contradicted(self, change: Change) -> Bool {
  match change {
    :add(_) => @is_published(change)
    :drop(name) => Setting.all.any(setting => @is_published(:set(name, setting)))
    :set(name, _) => @is_published(change) or @is_published(:drop(name))
    :order => @is_published(change) and change.is_between(@live, @mine)
    :pin(slug) | :unpin(slug) => @is_published(:pin(slug)) or @is_published(:unpin(slug))
  }
}

// ## Pins that don't fit

// Returns the changes to blame. Each side fits by itself, so a pin of mine can only be up against
// the live layout, and a live pin against what I did to its section.
fn Sides.misfits(self, kept: Set<Change>) -> Set<Change> {
  var misfits = Set<Change>()
  for address, pin in @mine.pins {
    if not kept.has(:pin(pin.slug)) { continue }
    is_taken = @live.pins.get(address) is some(rival) and stands(rival, kept)
    if is_taken or not @fits(pin.slug, address, kept) { misfits.add(:pin(pin.slug)) }
  }

  for address, pin in @live.pins {
    if stands(pin, kept) and not @fits(pin.slug, address, kept) {
      misfits.extend([:drop(address.section), :set(address.section, :slots)])
    }
  }

  misfits
}

// A live pin stands unless the draft has changed it.
fn stands(pin: Pin, kept: Set<Change>) -> Bool {
  not kept.has(:pin(pin.slug)) and not kept.has(:unpin(pin.slug))
}

fn Sides.fits(self, slug: Name, address: Address, kept: Set<Change>) -> Bool {
  name = address.section
  has_my_slots = kept.has(:add(name)) or kept.has(:drop(name)) or kept.has(:set(name, :slots))
  match if has_my_slots { @mine.kind_at(address) } else { @live.kind_at(address) } {
    none => false
    some(:text) => true
    some(:picture) => @pictured.has(slug)
      or has_in_picture_slot(@mine, slug, address)
      or has_in_picture_slot(@live, slug, address)
  }
}

fn has_in_picture_slot(layout: Layout, slug: Name, address: Address) -> Bool {
  layout.pins.get(address)?.slug == slug and layout.kind_at(address) is some(:picture)
}

// ## The merged layout

fn Sides.pins(self, kept: Set<Change>) -> Map<Address, Pin> {
  var pins = @live.pins.filter((_, pin) => stands(pin, kept))
  for address, pin in @mine.pins {
    if kept.has(:pin(pin.slug)) { pins[address] = pin }
  }

  pins
}

fn Sides.sections(self, kept: Set<Change>) -> List<Section> {
  mine = @mine.section_names().filter_map(name => @section(name, kept))
  live = @live.section_names().filter_map(name => @section(name, kept))
  if kept.has(:order) { interleave(mine, live) } else { interleave(live, mine) }
}

// Returns none if the section doesn't survive.
fn Sides.section(self, name: Name, kept: Set<Change>) -> Section? {
  if kept.has(:drop(name)) { return none }
  if kept.has(:add(name)) { return @mine.section(name) }
  var section: Section = try @live.section(name)
  if @mine.section(name) is some(mine) {
    if kept.has(:set(name, :slots)) { section.kinds = mine.kinds }
    if kept.has(:set(name, :topics)) { section.rules.topics = mine.rules.topics }
    if kept.has(:set(name, :fresh)) { section.rules.freshness = mine.rules.freshness }
  }

  section
}

// Each of `others` that `ordered` lacks goes straight after the one before it, or first.
fn interleave(take ordered: List<Section>, others: [Section]) -> List<Section> {
  var sections = ordered, next = 0
  for other in others {
    if sections.find_where(section => section.name == other.name) is some(index) {
      next = index + 1
    } else {
      sections.insert(next, other)
      next += 1
    }
  }

  sections
}
