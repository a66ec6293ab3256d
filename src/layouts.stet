// What editors decide about the page: its sections, the rules of each, and the pins.
import server/store
import ./names { Name, Topics }
import ./replies { refusal }

pub const max_sections = 30
pub const max_slots = 20  // in each section

pub type SlotKind = text | picture
pub type SlotKinds = List<SlotKind> where 1 <= it.size <= max_slots

// How long after its release a story may still fill a slot.
pub type Freshness = any_age | up_to(Duration)

// Which stories a section takes. If it has no topics, any topic will do.
pub data Rules { topics: Topics = [], freshness: Freshness = :any_age }

pub data Section { name: Name, rules: Rules = Rules {}, kinds: SlotKinds }

// Where a slot is, as in lead.1. Each section's slots count from 1.
pub data Address { section: Name, number: Int }

pub Address is store.Row

pub Address is Shown {
  fn text(self) -> Text { "{@section}.{@number}" }
}

// An editor's choice for a slot. It ends at `until`, if there is one.
pub data Pin { slug: Name, editor: Text, until: Moment? = none }

pub fn Pin.has_expired(self, at: Moment) -> Bool { @until is some(until) and until <= at }

pub data Slot { section: Section, number: Int, kind: SlotKind, pin: Pin? }

pub fn Slot.address(self) -> Address { Address { section: @section.name, number: @number } }

// What an editor says about a section. A field that's none is left as it is.
pub data Settings {
  kinds: SlotKinds? = none,
  topics: Topics? = none,
  freshness: Freshness? = none,
  position: Int? = none,  // 1 is the top of the page.
}

pub type Layout {
  pub readonly sections: List<Section> = [],
  pub readonly pins: Map<Address, Pin> = Map(),
}
  // No two sections have the same name.
  // allow(slow-guard): a page has at most 30 sections.
  claim every i in 0..@sections.size {
    every j in 0..i { @sections[i].name != @sections[j].name }
  }
  // No story has two pins.
  // allow(slow-guard): a page has at most 600 slots.
  claim every address, pin in @pins {
    every other_address, other in @pins { address == other_address or pin.slug != other.slug }
  }

pub Layout is Equal, store.Row

pub fn Layout.new() -> Layout { Layout {} }

// Returns every slot, from the top of the page to the bottom.
pub fn Layout.slots(self) -> List<Slot> {
  claim every slot in result {
    @sections.has(slot.section) and slot.pin == @pins.get(slot.address())
  }

  claim has_distinct_addresses(result)

  var slots = List<Slot>()
  for done, section in @sections {
    invariant every slot in slots {
      @sections[..done].has(slot.section) and slot.pin == @pins.get(slot.address())
    }

    invariant has_distinct_addresses(slots)

    for index, kind in section.kinds {
      invariant every slot in slots {
        (@sections[..done].has(slot.section) or (slot.section == section and slot.number <= index))
          and slot.pin == @pins.get(slot.address())
      }

      invariant has_distinct_addresses(slots)

      number = index + 1
      pin = @pins.get(Address { section: section.name, number })
      slots.push(Slot { section, number, kind, pin })
    }
  }

  slots
}

spec fn has_distinct_addresses(slots: [Slot]) -> Bool {
  every i in 0..slots.size {
    every j in 0..i {
      slots[i].section.name != slots[j].section.name or slots[i].number != slots[j].number
    }
  }
}

pub fn Layout.slot(self, address: Address) -> Slot {
  @slots().first_where(slot => slot.address() == address)
    else fail refusal(:missing, "there's no slot {address}")
}

// ## Sections

// Changes a section, or adds it at the bottom. If this fails, discard the layout.
pub fn Layout.set_section(edit self, name: Name, settings: Settings) {
  found = @sections.find_where(section => section.name == name)
  var section = if found is some(index) {
    @sections.remove(index)
  } else {
    if @sections.size >= max_sections {
      fail refusal(:full, "a page can have at most {max_sections} sections")
    }

    Section { name, kinds: settings.kinds else fail refusal(:usage, "a new section needs slots=") }
  }

  if settings.kinds is some(kinds) { section.kinds = kinds }
  if settings.topics is some(topics) { section.rules.topics = topics }
  if settings.freshness is some(freshness) { section.rules.freshness = freshness }

  check_unpinned(@pins, name, section.kinds.size)

  last = @sections.size + 1
  position = settings.position else found.map(index => index + 1) else last
  if not (1 <= position <= last) { fail refusal(:usage, "the position has to be 1 to {last}") }
  @sections.insert(position - 1, section)
}

pub fn Layout.drop_section(edit self, name: Name) {
  index = @sections.find_where(section => section.name == name)
    else fail refusal(:missing, "there's no section called {name}")
  check_unpinned(@pins, name, 0)
  _ = @sections.remove(index)
}

// Refuses to cut a section down to `slots_left` if that would lose a pin.
fn check_unpinned(pins: Map<Address, Pin>, section: Name, slots_left: Size) {
  for address, pin in pins {
    if address.section == section and address.number > slots_left {
      fail refusal(:pinned, "{pin.slug} is pinned at {address}, so UNPIN it first")
    }
  }
}

// ## Pins

pub fn Layout.pinned_slugs(self) -> List<Name> { @pins.map((_, pin) => copy pin.slug) }

// Replaces any pin in that slot. If the story was pinned elsewhere, it moves.
pub fn Layout.pin(edit self, address: Address, pin: Pin) {
  _ = @slot(address)
  @pins.retain((_, other) => other.slug != pin.slug)
  @pins[address] = pin
}

pub fn Layout.unpin(edit self, address: Address) -> Pin {
  @pins.swap_remove(address) else fail refusal(:missing, "nothing is pinned at {address}")
}

pub fn Layout.retain_pins(edit self, keeps: fn(Pin) -> Bool) {
  @pins.retain((_, pin) => keeps(pin))
}
