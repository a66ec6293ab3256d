// The model's CHANGES and MERGE, which call none of the desk's code. Here an edit carries its
// value, and a merge is tried by making the edits one by one on the live plan.
import ./model {
  address, Choice, Model, Part, PartId, Pictures, Plan, story_count, StoryId, time_of, Topic,
}

pub type Edit =
  | add(Part)
  | drop(PartId)
  | slots(PartId, Pictures)
  | topic(PartId, Topic?)
  | fresh(PartId, Bool)
  | order(List<PartId>)
  | pin(Choice)
  | unpin(StoryId)

fn slots_text(pictures: Pictures) -> Text {
  "slots={pictures.map(picture => if picture { "picture" } else { "text" }).join(",")}"
}

fn topic_text(topic: Topic?) -> Text { "topics={topic?.name else ""}" }

fn fresh_text(is_fresh: Bool) -> Text {
  if is_fresh { "fresh=2h" } else { "fresh=any" }
}

pub fn settings(part: Part) -> Text {
  "{slots_text(part.pictures)} {topic_text(part.topic)} {fresh_text(part.is_fresh)}"
}

pub fn Edit.line(self) -> Text {
  match self {
    :add(part) => "add p{part.id} {settings(part)}"
    :drop(id) => "drop p{id}"
    :slots(id, pictures) => "set p{id} {slots_text(pictures)}"
    :topic(id, topic) => "set p{id} {topic_text(topic)}"
    :fresh(id, is_fresh) => "set p{id} {fresh_text(is_fresh)}"
    :order(ids) => "order {ids.map(id => "p{id}").join(",")}"
    :pin(pin) => "pin {address(pin.place)} s{pin.story}{pin.until.map(hour => " until={time_of(hour)}") else ""}"
    :unpin(story) => "unpin s{story}"
  }
}

fn ids_of(plan: Plan) -> List<PartId> { plan.parts.map(part => part.id) }

fn part_of(plan: Plan, id: PartId) -> Part? { plan.parts.first_where(part => part.id == id) }

fn pin_of(plan: Plan, story: StoryId) -> Choice? {
  plan.pins.first_where(pin => pin.story == story)
}

// Some pair of sections is in both orders, and not the same way round.
fn disagree(one: [PartId], other: [PartId]) -> Bool {
  one.any(a => one.any(b => is_above(a, b, one) and is_above(b, a, other)))
}

fn is_above(a: PartId, b: PartId, order: [PartId]) -> Bool {
  order.find(a) is some(upper) and order.find(b) is some(lower) and upper < lower
}

pub fn edits(start: Plan, later: Plan) -> List<Edit> {
  var found = List<Edit>()
  for id in 0..4 {
    if part_of(start, id) is none and part_of(later, id) is some(part) { found.push(:add(part)) }
  }

  for id in 0..4 {
    if ids_of(start).has(id) and not ids_of(later).has(id) { found.push(:drop(id)) }
  }

  for id in 0..4 {
    (some(was), some(now)) = (part_of(start, id), part_of(later, id)) else continue
    if now.pictures != was.pictures { found.push(:slots(id, now.pictures)) }
    if now.topic != was.topic { found.push(:topic(id, now.topic)) }
    if now.is_fresh != was.is_fresh { found.push(:fresh(id, now.is_fresh)) }
  }

  if disagree(ids_of(start), ids_of(later)) { found.push(:order(ids_of(later))) }
  for story in 0..story_count {
    now = pin_of(later, story) else continue
    if not (pin_of(start, story) is some(was) and is_alike(was, now)) { found.push(:pin(now)) }
  }

  for story in 0..story_count {
    if pin_of(start, story) is not none and pin_of(later, story) is none {
      found.push(:unpin(story))
    }
  }

  found
}

fn is_alike(one: Choice, other: Choice) -> Bool { one == Choice { ..other, editor: one.editor } }

fn contradicts(mine: Edit, theirs: Edit) -> Bool {
  match (mine, theirs) {
    (:add(a), :add(b)) => a.id == b.id
    (:slots(a, _), :slots(b, _)) | (:topic(a, _), :topic(b, _)) | (:fresh(a, _), :fresh(b, _)) =>
      a == b and mine != theirs
    (:drop(a), :slots(b, _) | :topic(b, _) | :fresh(b, _)) => a == b
    (:slots(a, _) | :topic(a, _) | :fresh(a, _), :drop(b)) => a == b
    (:order(a), :order(b)) => disagree(a, b)
    (:pin(a), :pin(b)) => a.story == b.story and not is_alike(a, b)
    (:pin(pin), :unpin(story)) | (:unpin(story), :pin(pin)) => pin.story == story
    else => false
  }
}

// The plan may have pins that don't fit, and its sections aren't in order yet.
fn applied(take live: Plan, kept: [Edit]) -> Plan {
  var plan = live
  for change in kept {
    match change {
      :add(part) => plan.parts.push(part)
      :drop(id) => plan.parts.retain(part => part.id != id)
      :slots(id, pictures) => for edit part in plan.parts {
        if part.id == id { part.pictures = pictures }
      }
      :topic(id, topic) => for edit part in plan.parts {
        if part.id == id { part.topic = topic }
      }
      :fresh(id, is_fresh) => for edit part in plan.parts {
        if part.id == id { part.is_fresh = is_fresh }
      }
      :order(_) => {}
      :pin(pin) => if not plan.pins.any(other => is_alike(other, pin)) {
        plan.pins.retain(other => other.story != pin.story)
        plan.pins.push(pin)
      }
      :unpin(story) => plan.pins.retain(pin => pin.story != story)
    }
  }

  plan
}

fn needs_picture(plan: Plan, pin: Choice) -> Bool? {
  (try part_of(plan, pin.place.part)).pictures.get(pin.place.index)
}

// The edit has a hand in a fault that `plan` has.
fn is_to_blame(model: Model, change: Edit, plan: Plan, mine: Plan, live: Plan) -> Bool {
  plan.pins.any(pin => {
    has_it_so = [mine, live].any(side => {
      pin_of(side, pin.story)?.place == pin.place and needs_picture(side, pin) == true
    })

    is_unfit = needs_picture(plan, pin) is none
      or (needs_picture(plan, pin) == true
        and not model.tales[pin.story].has_picture
        and not has_it_so)
    is_crowded = plan.pins.count(other => other.place == pin.place) > 1
    match change {
      :pin(own) => own == pin and not live.pins.has(pin) and (is_unfit or is_crowded)
      :drop(id) | :slots(id, _) => id == pin.place.part and is_unfit
      else => false
    }
  })
}

fn in_order(parts: [Part], leading: [PartId], other: [PartId]) -> List<Part> {
  survivors = parts.map(part => part.id)
  var order = leading.filter(id => survivors.has(id))
  for index, id in other {
    if not survivors.has(id) or order.has(id) { continue }
    above = other[..index].last_where(upper => survivors.has(upper))
    order.insert(order.find_where(placed => placed == above).map(at => at + 1) else 0, id)
  }

  order.flat_map(id => parts.filter(part => part.id == id))
}

// Returns the merged plan, and the edits that clash.
pub fn merged(
  model: Model,
  own: [Edit],
  theirs: [Edit],
  mine: Plan,
  live: Plan,
) -> (Plan, List<Edit>) {
  own_order =
    ids_of(mine).filter(id => not theirs.any(other => other is :add(part) and part.id == id))
  var kept = own.filter(change => {
    compared: Edit = if change is :order(_) { :order(own_order) } else { change }
    not theirs.any(other => contradicts(compared, other))
  })

  var plan = applied(live, kept)

  // The desk drops every misfit at once. This drops the last, and looks again.
  while kept.find_last_where(change => is_to_blame(model, change, plan, mine, live))
      is some(index) {
    _ = kept.remove(index)
    plan = applied(live, kept)
  }

  (leading, other) = if kept.any(change => change is :order(_)) {
    (own_order, ids_of(live))
  } else {
    (ids_of(live), ids_of(mine))
  }

  plan.parts = in_order(plan.parts, leading, other)
  (plan, own.filter(change => not kept.has(change)))
}
