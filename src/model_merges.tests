// The model's CHANGES and MERGE, which call none of the desk's code. Here an edit carries its
// value, and a merge is tried by making the edits one by one on the live layout.
import ./model {
  address_text, Layout, Model, Pictures, Pin, Section, SectionId, Slug, story_count, time_of, Topic,
}

pub type Edit =
  | add(Section)
  | drop(SectionId)
  | slots(SectionId, Pictures)
  | topic(SectionId, Topic?)
  | fresh(SectionId, Bool)
  | order(List<SectionId>)
  | pin(Pin)
  | unpin(Slug)

fn slots_text(pictures: Pictures) -> Text {
  "slots={pictures.map(picture => if picture { "picture" } else { "text" }).join(",")}"
}

fn topic_text(topic: Topic?) -> Text { "topics={topic?.name else ""}" }

fn fresh_text(is_fresh: Bool) -> Text {
  if is_fresh { "fresh=2h" } else { "fresh=any" }
}

pub fn settings(section: Section) -> Text {
  "{slots_text(section.pictures)} {topic_text(section.topic)} {fresh_text(section.is_fresh)}"
}

pub fn Edit.line(self) -> Text {
  match self {
    :add(section) => "add p{section.id} {settings(section)}"
    :drop(id) => "drop p{id}"
    :slots(id, pictures) => "set p{id} {slots_text(pictures)}"
    :topic(id, topic) => "set p{id} {topic_text(topic)}"
    :fresh(id, is_fresh) => "set p{id} {fresh_text(is_fresh)}"
    :order(ids) => "order {ids.map(id => "p{id}").join(",")}"
    :pin(pin) => "pin {address_text(pin.address)} s{pin.slug}{pin.until.map(hour => " until={time_of(hour)}") else ""}"
    :unpin(slug) => "unpin s{slug}"
  }
}

fn ids_of(layout: Layout) -> List<SectionId> { layout.sections.map(section => section.id) }

fn section_of(layout: Layout, id: SectionId) -> Section? {
  layout.sections.first_where(section => section.id == id)
}

fn pin_of(layout: Layout, slug: Slug) -> Pin? { layout.pins.first_where(pin => pin.slug == slug) }

// Some pair of sections is in both orders, and not the same way round.
fn disagree(one: [SectionId], other: [SectionId]) -> Bool {
  one.any(a => one.any(b => is_above(a, b, one) and is_above(b, a, other)))
}

fn is_above(a: SectionId, b: SectionId, order: [SectionId]) -> Bool {
  order.find(a) is some(upper) and order.find(b) is some(lower) and upper < lower
}

pub fn edits(start: Layout, later: Layout) -> List<Edit> {
  var found = List<Edit>()
  for id in 0..4 {
    if section_of(start, id) is none and section_of(later, id) is some(section) {
      found.push(:add(section))
    }
  }

  for id in 0..4 {
    if ids_of(start).has(id) and not ids_of(later).has(id) { found.push(:drop(id)) }
  }

  for id in 0..4 {
    (some(was), some(now)) = (section_of(start, id), section_of(later, id)) else continue
    if now.pictures != was.pictures { found.push(:slots(id, now.pictures)) }
    if now.topic != was.topic { found.push(:topic(id, now.topic)) }
    if now.is_fresh != was.is_fresh { found.push(:fresh(id, now.is_fresh)) }
  }

  if disagree(ids_of(start), ids_of(later)) { found.push(:order(ids_of(later))) }
  for slug in 0..story_count {
    now = pin_of(later, slug) else continue
    if not (pin_of(start, slug) is some(was) and is_alike(was, now)) { found.push(:pin(now)) }
  }

  for slug in 0..story_count {
    if pin_of(start, slug) is not none and pin_of(later, slug) is none { found.push(:unpin(slug)) }
  }

  found
}

fn is_alike(one: Pin, other: Pin) -> Bool { one == Pin { ..other, editor: one.editor } }

fn contradicts(mine: Edit, theirs: Edit) -> Bool {
  match (mine, theirs) {
    (:add(a), :add(b)) => a.id == b.id
    (:slots(a, _), :slots(b, _)) | (:topic(a, _), :topic(b, _)) | (:fresh(a, _), :fresh(b, _)) =>
      a == b and mine != theirs
    (:drop(a), :slots(b, _) | :topic(b, _) | :fresh(b, _)) => a == b
    (:slots(a, _) | :topic(a, _) | :fresh(a, _), :drop(b)) => a == b
    (:order(a), :order(b)) => disagree(a, b)
    (:pin(a), :pin(b)) => a.slug == b.slug and not is_alike(a, b)
    (:pin(pin), :unpin(slug)) | (:unpin(slug), :pin(pin)) => pin.slug == slug
    else => false
  }
}

// The layout may have pins that don't fit, and its sections aren't in order yet.
fn applied(take live: Layout, kept: [Edit]) -> Layout {
  var layout = live
  for change in kept {
    match change {
      :add(section) => layout.sections.push(section)
      :drop(id) => layout.sections.retain(section => section.id != id)
      :slots(id, pictures) => for edit section in layout.sections {
        if section.id == id { section.pictures = pictures }
      }
      :topic(id, topic) => for edit section in layout.sections {
        if section.id == id { section.topic = topic }
      }
      :fresh(id, is_fresh) => for edit section in layout.sections {
        if section.id == id { section.is_fresh = is_fresh }
      }
      :order(_) => {}
      :pin(pin) => if not layout.pins.any(other => is_alike(other, pin)) {
        layout.pins.retain(other => other.slug != pin.slug)
        layout.pins.push(pin)
      }
      :unpin(slug) => layout.pins.retain(pin => pin.slug != slug)
    }
  }

  layout
}

fn needs_picture(layout: Layout, pin: Pin) -> Bool? {
  (try section_of(layout, pin.address.section)).pictures.get(pin.address.index)
}

// The edit has a hand in a fault that `layout` has.
fn is_to_blame(model: Model, change: Edit, layout: Layout, mine: Layout, live: Layout) -> Bool {
  layout.pins.any(pin => {
    has_it_so = [mine, live].any(side => {
      pin_of(side, pin.slug)?.address == pin.address and needs_picture(side, pin) == true
    })

    is_unfit = needs_picture(layout, pin) is none
      or (needs_picture(layout, pin) == true
        and not model.stories[pin.slug].has_picture
        and not has_it_so)
    is_crowded = layout.pins.count(other => other.address == pin.address) > 1
    match change {
      :pin(own) => own == pin and not live.pins.has(pin) and (is_unfit or is_crowded)
      :drop(id) | :slots(id, _) => id == pin.address.section and is_unfit
      else => false
    }
  })
}

fn in_order(sections: [Section], leading: [SectionId], other: [SectionId]) -> List<Section> {
  survivors = sections.map(section => section.id)
  var order = leading.filter(id => survivors.has(id))
  for index, id in other {
    if not survivors.has(id) or order.has(id) { continue }
    above = other[..index].last_where(upper => survivors.has(upper))
    order.insert(order.find_where(placed => placed == above).map(at => at + 1) else 0, id)
  }

  order.flat_map(id => sections.filter(section => section.id == id))
}

// Returns the merged layout, and the edits that clash.
pub fn merged(
  model: Model,
  own: [Edit],
  theirs: [Edit],
  mine: Layout,
  live: Layout,
) -> (Layout, List<Edit>) {
  own_order =
    ids_of(mine).filter(id => not theirs.any(other => other is :add(section) and section.id == id))
  var kept = own.filter(change => {
    compared: Edit = if change is :order(_) { :order(own_order) } else { change }
    not theirs.any(other => contradicts(compared, other))
  })

  var layout = applied(live, kept)

  // The desk drops every misfit at once. This drops the last, and looks again.
  while kept.find_last_where(change => is_to_blame(model, change, layout, mine, live))
      is some(index) {
    _ = kept.remove(index)
    layout = applied(live, kept)
  }

  (leading, other) = if kept.any(change => change is :order(_)) {
    (own_order, ids_of(live))
  } else {
    (ids_of(live), ids_of(mine))
  }

  layout.sections = in_order(layout.sections, leading, other)
  (layout, own.filter(change => not kept.has(change)))
}
