// How one layout differs from another.
import ./layouts { Layout, Section }
import ./names { Name }

pub type Setting = slots | topics | fresh

// A change only says what differs. The new value is in the later layout.
pub type Change =
  | add(section: Name)
  | drop(section: Name)
  | set(section: Name, setting: Setting)
  | order
  | pin(slug: Name)
  | unpin(slug: Name)

// Lists the changes by kind, and then by section name or slug. The pins of the `touched` stories
// count as changed, even if they're the same in both layouts, or in neither.
pub fn between(start: Layout, later: Layout, touched: Set<Name>) -> List<Change> {
  claim every change: Change { result.has(change) == change.was_made(start, later, touched) }

  possible = candidates(start, later, touched)

  prove every change: Change {
    if change.was_made(start, later, touched) { possible.has(change) }
  }

  possible.filter(change => change.was_made(start, later, touched))
}

fn candidates(start: Layout, later: Layout, touched: Set<Name>) -> List<Change> {
  claim every section in start.sections { result.has(:drop(section.name)) }
  claim every section in later.sections { result.has(:add(section.name)) }
  claim every section in later.sections {
    every setting: Setting { result.has(:set(section.name, setting)) }
  }

  claim result.has(:order)
  claim every _, pin in later.pins { result.has(:pin(pin.slug)) }
  claim every _, pin in start.pins { result.has(:unpin(pin.slug)) }
  claim every slug in touched { result.has(:unpin(slug)) }

  names = later.section_names().sorted()
  var all = names.map(name => Change.add(name))
  all.append(start.section_names().sorted().map(name => Change.drop(name)))
  for done, name in names {
    invariant every earlier in names[..done] {
      every setting: Setting { all.has(:set(earlier, setting)) }
    }

    all.extend([:set(name, :slots), :set(name, :topics), :set(name, :fresh)])
  }

  all.push(:order)
  all.append(sorted_slugs(later, Set()).map(slug => Change.pin(slug)))
  all.append(sorted_slugs(start, touched).map(slug => Change.unpin(slug)))
  all
}

fn sorted_slugs(layout: Layout, others: Set<Name>) -> List<Name> {
  claim every _, pin in layout.pins { result.has(pin.slug) }
  claim every slug in others { result.has(slug) }

  layout.pinned_slugs().union(others).keys().sorted()
}

pub fn Change.was_made(self, start: Layout, later: Layout, touched: Set<Name>) -> Bool {
  match self {
    :pin(slug) if touched.has(slug) => later.address_of(slug) is not none
    :unpin(slug) if touched.has(slug) => later.address_of(slug) is none
    else => @is_between(start, later)
  }
}

pub fn Change.is_between(self, start: Layout, later: Layout) -> Bool {
  match self {
    :add(name) => start.section(name) is none and later.section(name) is not none
    :drop(name) => start.section(name) is not none and later.section(name) is none
    :set(name, setting) => start.section(name) is some(earlier)
      and later.section(name) is some(section)
      and setting.differs(earlier, section)
    :order => orders_differ(start.section_names(), later.section_names())
    :pin(slug) => later.address_of(slug) is some(address)
      and not (start.pins.get(address) is some(earlier)
        and earlier.slug == slug
        and earlier.until == later.pins[address].until)
    :unpin(slug) => start.address_of(slug) is not none and later.address_of(slug) is none
  }
}

fn Setting.differs(self, one: Section, other: Section) -> Bool {
  match self {
    :slots => one.kinds != other.kinds
    :topics => Set.of(one.rules.topics) != Set.of(other.rules.topics)
    :fresh => one.rules.freshness != other.rules.freshness
  }
}

// Only the sections that both orders have are compared.
pub fn orders_differ(one: [Name], other: [Name]) -> Bool {
  one.filter(name => other.has(name)) != other.filter(name => one.has(name))
}
