// The terms that the claims of `Sides.merge` use, and then their proof. The terms compare the
// layouts directly, and don't call changes.stet, so that a slip there can't hide in both.
part of merging

// The layout has that story in that slot until that time, whoever pinned it.
spec fn has_pin(layout: Layout, address: Address, pin: Pin) -> Bool {
  layout.pins.get(address) is some(held) and held.slug == pin.slug and held.until == pin.until
}

spec fn Sides.is_as_it_was(self, address: Address, pin: Pin, side: Side) -> Bool {
  has_pin(@start, address, pin) and not side.hidden_changes.has(pin.slug)
}

spec fn Sides.is_changed_only_by_me(self, address: Address, live_pin: Pin) -> Bool {
  @is_as_it_was(address, live_pin, @live)
    and (not has_pin(@mine.layout, address, live_pin) or @mine.hidden_changes.has(live_pin.slug))
}

spec fn Sides.is_unpinned_by_me(self, slug: Name) -> Bool {
  (@start.has_pin_for(slug) or @mine.hidden_changes.has(slug))
    and not @mine.layout.has_pin_for(slug)
}

spec fn has_same_pin(one: Layout, other: Layout, slug: Name) -> Bool {
  (every address, pin in one.pins { pin.slug != slug or has_pin(other, address, pin) })
    and every address, pin in other.pins { pin.slug != slug or has_pin(one, address, pin) }
}

spec fn agree_on(setting: Setting, one: Section, other: Section) -> Bool {
  match setting {
    :slots => one.kinds == other.kinds
    :topics => (every topic in one.rules.topics { other.rules.topics.has(topic) })
      and every topic in other.rules.topics { one.rules.topics.has(topic) }
    :fresh => one.rules.freshness == other.rules.freshness
  }
}

// These say that if `side` has made such a change since `start`, then `merged` has it too.
spec fn keeps_add(start: Layout, side: Layout, merged: Layout, name: Name) -> Bool {
  if start.section(name) is none and side.section(name) is not none {
    merged.section(name) == side.section(name)
  }
}

spec fn keeps_drop(start: Layout, side: Layout, merged: Layout, name: Name) -> Bool {
  if start.section(name) is not none and side.section(name) is none { merged.section(name) is none }
}

spec fn keeps_set(
  start: Layout,
  side: Layout,
  merged: Layout,
  name: Name,
  setting: Setting,
) -> Bool {
  if start.section(name) is some(was)
      and side.section(name) is some(now)
      and not agree_on(setting, was, now) {
    merged.section(name) is some(section) and agree_on(setting, section, now)
  }
}

spec fn Sides.follows_live(self, merged: Layout, name: Name, setting: Setting) -> Bool {
  match (@live.layout.section(name), merged.section(name)) {
    (none, none) => true
    (none, some(_)) => @start.section(name) is none and @mine.layout.section(name) is not none
    (some(_), none) => @start.section(name) is not none and @mine.layout.section(name) is none
    (some(live), some(section)) => agree_on(setting, section, live)
      or (@start.section(name) is some(was)
        and @mine.layout.section(name) is some(now)
        and not agree_on(setting, was, now))
  }
}

spec fn keeps_order(start: Layout, side: Layout, merged: Layout, clashes: [Change]) -> Bool {
  order = side.sections.filter(section => not clashes.has(:add(section.name)))
  if has_swap(start.sections, order) { not has_swap(order, merged.sections) }
}

// Two sections are in both lists, and not the same way round.
spec fn has_swap(one: [Section], other: [Section]) -> Bool {
  any lower in 0..one.size {
    any upper in 0..lower {
      any index in 0..other.size {
        other[index].name == one[upper].name
          and any section in other[..index] { section.name == one[lower].name }
      }
    }
  }
}

// The nearest section above this one in `layout`, of those that `other` has too.
spec fn name_above(name: Name, layout: Layout, other: Layout) -> Name? {
  names = layout.section_names()
  names[..try names.find(name)].last_where(above => other.section(above) is not none)
}

// ## The steps of the proof

// A change that only I made is either kept or a clash, and any other is neither.
spec fn Sides.is_settled(self, change: Change, kept: Set<Change>, clashes: [Change]) -> Bool {
  is_wanted = @mine.has_made(change, @start) and not @is_made_by_both(change)
  if kept.has(change) {
    is_wanted and not @is_contradicted(change) and not clashes.has(change)
  } else {
    clashes.has(change) == is_wanted
  }
}

spec fn Sides.has_room_for_pins(self, kept: Set<Change>) -> Bool {
  every address, pin in @mine.layout.pins {
    not (kept.has(:pin(pin.slug))
      and @live.layout.pins.get(address) is some(rival)
      and stands(rival, kept))
  }
}

spec fn Sides.has_pins_for(self, kept: Set<Change>, pins: Map<Address, Pin>) -> Bool {
  every address: Address {
    if @mine.layout.pins.get(address) is some(pin) and kept.has(:pin(pin.slug)) {
      pins.get(address) == pin
    } else if @live.layout.pins.get(address) is some(pin) and stands(pin, kept) {
      pins.get(address) == pin
    } else {
      pins.get(address) is none
    }
  }
}

spec fn Sides.keeps_sections(self, merged: Layout, clashes: [Change], name: Name) -> Bool {
  keeps_add(@start, @live.layout, merged, name)
    and keeps_drop(@start, @live.layout, merged, name)
    and (keeps_add(@start, @mine.layout, merged, name) or clashes.has(:add(name)))
    and (keeps_drop(@start, @mine.layout, merged, name) or clashes.has(:drop(name)))
}

spec fn Sides.keeps_setting(
  self,
  merged: Layout,
  clashes: [Change],
  name: Name,
  setting: Setting,
) -> Bool {
  keeps_set(@start, @live.layout, merged, name, setting)
    and @follows_live(merged, name, setting)
    and (keeps_set(@start, @mine.layout, merged, name, setting) or clashes.has(:set(name, setting)))
}

proof fn setting_is_merged(
  sides: Sides,
  kept: Set<Change>,
  clashes: [Change],
  merged: Layout,
  name: Name,
  setting: Setting,
) {
  require merged.section(name) == sides.section(name, kept)
  require sides.is_settled(:add(name), kept, clashes), sides.is_settled(:drop(name), kept, clashes)
  require sides.is_settled(:set(name, setting), kept, clashes)
  claim sides.keeps_setting(merged, clashes, name, setting)
}

proof fn pins_are_merged(sides: Sides, kept: Set<Change>, clashes: [Change], merged: Layout) {
  require sides.has_pins_for(kept, merged.pins), sides.has_room_for_pins(kept)
  require every slug: Name {
    sides.is_settled(:pin(slug), kept, clashes) and sides.is_settled(:unpin(slug), kept, clashes)
  }

  claim every address, pin in sides.live.layout.pins {
    merged.pins.get(address) == pin or sides.is_changed_only_by_me(address, pin)
  }

  claim every address, pin in merged.pins {
    sides.live.layout.pins.get(address) == pin
      or (sides.mine.layout.pins.get(address) == pin
        and not sides.is_as_it_was(address, pin, sides.mine)
        and has_same_pin(sides.start, sides.live.layout, pin.slug)
        and not sides.live.hidden_changes.has(pin.slug))
  }

  claim every address, pin in sides.mine.layout.pins {
    sides.is_as_it_was(address, pin, sides.mine)
      or has_pin(merged, address, pin)
      or clashes.has(:pin(pin.slug))
  }

  claim every slug: Name {
    if sides.is_unpinned_by_me(slug) { not merged.has_pin_for(slug) or clashes.has(:unpin(slug)) }
  }
}
