// What editors decide about the page: its sections, the rules of each, and the pins.
import server/store
import ./names { Name, Topics }
import ./replies { refusal }

pub const max_sections = 30
pub const max_slots = 20  // in each section

pub type SlotKind = text | picture
pub type SlotKinds = List<SlotKind> where 1 <= it.size <= max_slots

// How long after its release a story may still fill a slot.
pub type Freshness = any_age | up_to(Duration)

// Which stories a section takes. If it has no topics, any topic will do.
pub data Rules { topics: Topics = [], freshness: Freshness = :any_age }

pub data Section { name: Name, rules: Rules = Rules {}, kinds: SlotKinds }

// Where a slot is, as in lead.1. Each section's slots count from 1.
pub data Address { section: Name, number: Int }

pub Address is store.Row

pub Address is Shown {
  fn text(self) -> Text { "{@section}.{@number}" }
}

// An editor's choice for a slot. It ends at `until`, if there is one.
pub data Pin { slug: Name, editor: Text, until: Moment? = none }

pub fn Pin.has_expired(self, at: Moment) -> Bool { @until is some(until) and until <= at }

pub fn Pin.lasts_to(self, end: Moment) -> Bool { not (@until is some(until) and until < end) }

// It's of the same story, and ends no sooner.
pub fn Pin.continues(self, earlier: Pin) -> Bool {
  @slug == earlier.slug
    and (@until is none or (@until is some(until) and earlier.has_expired(until)))
}

pub data Slot { section: Section, number: Int, kind: SlotKind, pin: Pin? }

pub fn Slot.address(self) -> Address { Address { section: @section.name, number: @number } }

// What an editor says about a section. A field that's none is left as it is.
pub data Settings {
  kinds: SlotKinds? = none,
  topics: Topics? = none,
  freshness: Freshness? = none,
  position: Int? = none,  // 1 is the top of the page.
}

pub type Layout {
  pub readonly sections: List<Section> = [],
  pub readonly pins: Map<Address, Pin> = Map(),
}
  // No two sections have the same name.
  // allow(slow-guard): a page has at most 30 sections.
  claim every i in 0..@sections.size {
    every j in 0..i { @sections[i].name != @sections[j].name }
  }
  // Every pin is in a slot that exists.
  // allow(slow-guard): a page has at most 30 sections.
  claim every address, _ in @pins {
    any section in @sections {
      section.name == address.section and 1 <= address.number <= section.kinds.size
    }
  }
  // No story has two pins. The store tests this at each write, and comparing slugs first is faster.
  // allow(slow-guard): a page has at most 600 slots.
  claim every address, pin in @pins {
    every other_address, other in @pins { pin.slug != other.slug or address == other_address }
  }

pub Layout is Equal, store.Row

pub fn Layout.new() -> Layout { Layout {} }

pub fn Layout.of(take sections: List<Section>, take pins: Map<Address, Pin>) -> Layout {
  require every i in 0..sections.size {
    every j in 0..i { sections[i].name != sections[j].name }
  }

  require every address, _ in pins {
    any section in sections {
      section.name == address.section and 1 <= address.number <= section.kinds.size
    }
  }

  require every address, pin in pins {
    every other_address, other in pins { pin.slug != other.slug or address == other_address }
  }

  Layout { sections, pins }
}

// Returns every slot, from the top of the page to the bottom.
pub fn Layout.slots(self) -> List<Slot> {
  claim every slot in result { @sections.has(slot.section) and @describes(slot) }
  claim every section in @sections { covers(result, section, section.kinds.size) }

  claim has_distinct_addresses(result)

  var slots = List<Slot>()
  for done, section in @sections {
    invariant has_distinct_addresses(slots)

    for index, kind in section.kinds {
      invariant every slot in slots {
        (@sections[..done].has(slot.section) or (slot.section == section and slot.number <= index))
          and @describes(slot)
      }

      invariant covers(slots, section, index)

      number = index + 1
      pin = @pins.get(Address { section: section.name, number })
      slots.push(Slot { section, number, kind, pin })
    }
  }

  slots
}

spec fn Layout.describes(self, slot: Slot) -> Bool {
  slot.section.kinds.get(slot.number - 1) == slot.kind and slot.pin == @pins.get(slot.address())
}

// The section's first `count` slots are all there.
spec fn covers(slots: [Slot], section: Section, count: Int) -> Bool {
  every number in 1..=count {
    any slot in slots { slot.section == section and slot.number == number }
  }
}

spec fn has_distinct_addresses(slots: [Slot]) -> Bool {
  every i in 0..slots.size {
    every j in 0..i {
      slots[i].section.name != slots[j].section.name or slots[i].number != slots[j].number
    }
  }
}

pub fn Layout.slot(self, address: Address) -> Slot {
  @slots().first_where(slot => slot.address() == address)
    else fail refusal(:missing, "there's no slot {address}")
}

// Returns none if there's no such slot.
pub fn Layout.kind_at(self, address: Address) -> SlotKind? {
  (try @section(address.section)).kinds.get(address.number - 1)
}

// ## Sections

pub fn Layout.section(self, name: Name) -> read Section? {
  claim match result {
    some(section) => section.name == name and @sections.has(section)
    none => every section in @sections { section.name != name }
  }

  @sections.first_where(section => section.name == name)
}

pub fn Layout.section_names(self) -> List<Name> { @sections.map(section => copy section.name) }

// Changes a section, or adds it at the bottom.
pub fn Layout.set_section(edit self, name: Name, settings: Settings) {
  found = @sections.find_where(section => section.name == name)
  var section = if found is some(index) { @sections[index] } else { @new_section(name, settings) }
  if settings.kinds is some(kinds) { section.kinds = kinds }
  if settings.topics is some(topics) { section.rules.topics = topics }
  if settings.freshness is some(freshness) { section.rules.freshness = freshness }
  slot_count = section.kinds.size
  check_unpinned(@pins, name, slot_count)

  last = if found is none { @sections.size + 1 } else { @sections.size }
  position = settings.position else found.map(index => index + 1) else last
  if not (1 <= position <= last) { fail refusal(:usage, "the position has to be 1 to {last}") }

  if found is some(index) { _ = @sections.remove(index) }
  prove every other in old @sections { other.name == name or @sections.has(other) }

  @sections.insert(position - 1, section)
  prove @sections[position - 1].name == name and @sections[position - 1].kinds.size == slot_count
  prove every other in old @sections { other.name == name or @sections.has(other) }
}

fn Layout.new_section(self, name: Name, settings: Settings) -> Section {
  if @sections.size >= max_sections {
    fail refusal(:full, "a page can have at most {max_sections} sections")
  }

  Section { name, kinds: settings.kinds else fail refusal(:usage, "a new section needs slots=") }
}

pub fn Layout.drop_section(edit self, name: Name) {
  index = @sections.find_where(section => section.name == name)
    else fail refusal(:missing, "there's no section called {name}")
  check_unpinned(@pins, name, 0)
  _ = @sections.remove(index)
}

// Refuses to cut a section down to `slots_left` if that would lose a pin.
fn check_unpinned(pins: Map<Address, Pin>, section: Name, slots_left: Size) {
  claim succeeds
    == every address, _ in pins { address.section != section or address.number <= slots_left }

  for address, pin in pins {
    if address.section == section and address.number > slots_left {
      fail refusal(:pinned, "{pin.slug} is pinned at {address}, so UNPIN it first")
    }
  }
}

// ## Pins

pub spec fn Layout.has_pin_for(self, slug: Name) -> Bool {
  any _, pin in @pins { pin.slug == slug }
}

pub fn Layout.pinned_slugs(self) -> Set<Name> {
  claim every _, pin in @pins { result.has(pin.slug) }

  Set.of(@pins.map((_, pin) => copy pin.slug))
}

pub fn Layout.pins_by_slug(self) -> Map<Name, Pin> {
  Map.of(@pins.values(), pin => (copy pin.slug, copy pin))
}

// Returns where the story is pinned.
pub fn Layout.address_of(self, slug: Name) -> Address? {
  claim match result {
    some(address) => @pins.get(address)?.slug == slug
    none => not @has_pin_for(slug)
  }

  for address, pin in @pins {
    if pin.slug == slug { return address }
  }

  none
}

// Returns true if this is `earlier` with the story pinned in some slot, and no other change.
pub fn Layout.only_pins(self, slug: Name, earlier: Layout) -> Bool {
  @sections == earlier.sections
    and @address_of(slug) is not none
    and @pins.all((address, pin) => pin.slug == slug or earlier.pins.get(address) == pin)
    and earlier.pins.all((address, pin) => pin.slug == slug or @pins.has(address))
}

// Replaces any pin in that slot. If the story was pinned elsewhere, it moves.
pub fn Layout.pin(edit self, address: Address, pin: Pin) {
  _ = @slot(address)
  @pins.retain((_, other) => other.slug != pin.slug)
  @pins[address] = pin
}

pub fn Layout.unpin(edit self, address: Address) -> Pin {
  @pins.swap_remove(address) else fail refusal(:missing, "nothing is pinned at {address}")
}

pub fn Layout.retain_pins(edit self, keeps: fn(Pin) -> Bool) {
  @pins.retain((_, pin) => keeps(pin))
}
