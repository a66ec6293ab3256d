// How one layout differs from another.
import ./layouts { Address, Layout }
import ./names { Name }

pub type Setting = slots | topics | fresh

// A change only says what differs. The new value is in the later layout.
pub type Change =
  | add(section: Name)
  | drop(section: Name)
  | set(section: Name, setting: Setting)
  | order
  | pin(slug: Name)
  | unpin(slug: Name)

// The draft or the live layout, as it's compared with the layout that the draft started from.
// `hidden_changes` has the stories whose pins count as changed even if they're the same in both
// layouts, or in neither. pin_history.stet finds those.
pub data Side { layout: Layout, hidden_changes: Set<Name> }

// Lists the changes by kind, and then by section name or slug.
pub fn between(start: Layout, side: Side) -> List<Change> {
  claim every change: Change { result.has(change) == side.has_made(change, start) }

  possible = possible_changes(start, side.layout, side.hidden_changes)

  prove every change: Change {
    if side.has_made(change, start) { possible.has(change) }
  }

  possible.filter(change => side.has_made(change, start))
}

fn possible_changes(start: Layout, later: Layout, hidden_changes: Set<Name>) -> List<Change> {
  claim every section in start.sections { result.has(:drop(section.name)) }
  claim every section in later.sections { result.has(:add(section.name)) }
  claim every section in later.sections {
    every setting: Setting { result.has(:set(section.name, setting)) }
  }

  claim result.has(:order)
  claim every _, pin in later.pins { result.has(:pin(pin.slug)) }
  claim every _, pin in start.pins { result.has(:unpin(pin.slug)) }
  claim every slug in hidden_changes { result.has(:unpin(slug)) }

  names = later.section_names().sorted()
  var all = names.map(name => Change.add(name))
  all.append(start.section_names().sorted().map(name => Change.drop(name)))
  for done, name in names {
    invariant every earlier in names[..done] {
      every setting: Setting { all.has(:set(earlier, setting)) }
    }

    all.extend([:set(name, :slots), :set(name, :topics), :set(name, :fresh)])
  }

  all.push(:order)
  all.append(sorted_slugs(later, Set()).map(slug => Change.pin(slug)))
  all.append(sorted_slugs(start, hidden_changes).map(slug => Change.unpin(slug)))
  all
}

fn sorted_slugs(layout: Layout, others: Set<Name>) -> List<Name> {
  claim every _, pin in layout.pins { result.has(pin.slug) }
  claim every slug in others { result.has(slug) }

  layout.pinned_slugs().union(others).keys().sorted()
}

// This is the one test of whether a side has made a change.
pub fn Side.has_made(self, change: Change, start: Layout) -> Bool {
  match change {
    :add(name) => start.section(name) is none and @layout.section(name) is not none
    :drop(name) => start.section(name) is not none and @layout.section(name) is none
    :set(name, setting) => settings_differ(start, @layout, name, setting)
    :order => orders_differ(start.section_names(), @layout.section_names())
    :pin(slug) => @layout.address_of(slug) is some(address)
      and (@hidden_changes.has(slug) or not pins_match(start, @layout, address))
    :unpin(slug) => (@hidden_changes.has(slug) or start.address_of(slug) is not none)
      and @layout.address_of(slug) is none
  }
}

// Both layouts pin the same story in that slot until the same time, whoever pinned it.
pub fn pins_match(one: Layout, other: Layout, address: Address) -> Bool {
  one.pins.get(address) is some(first)
    and other.pins.get(address) is some(second)
    and first.slug == second.slug
    and first.until == second.until
}

// Returns false unless both layouts have the section.
pub fn settings_differ(one: Layout, other: Layout, name: Name, setting: Setting) -> Bool {
  (some(first), some(second)) = (one.section(name), other.section(name)) else return false
  match setting {
    :slots => first.kinds != second.kinds
    :topics => Set.of(first.rules.topics) != Set.of(second.rules.topics)
    :fresh => first.rules.freshness != second.rules.freshness
  }
}

// Only the sections that both orders have are compared.
pub fn orders_differ(one: [Name], other: [Name]) -> Bool {
  one.filter(name => other.has(name)) != other.filter(name => one.has(name))
}
