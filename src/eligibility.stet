// Whether a story may go in a slot, and if not, why not.
import ./layouts { Rules, Section, SlotKind }
import ./stories { Story }

// A label can follow "it", as in "it has no picture".
pub table Obstacle | label: Str {
  withdrawn        | "has been withdrawn"
  embargoed        | "hasn't been released yet"
  no_picture       | "has no picture"
  wrong_topic      | "has none of the section's topics"
  too_old          | "is too old for the section"
}

// The rules that nothing overrides, not even a pin.
pub fn obstacle_to_showing(story: Story, kind: SlotKind, at: Moment) -> Obstacle? {
  match story.status(at) {
    :withdrawn => :withdrawn
    :embargoed => :embargoed
    :released => if kind is :picture and not story.has_picture { :no_picture } else { none }
  }
}

// Those rules, and the section's own.
pub fn obstacle_to_filling(
  story: Story,
  section: Section,
  kind: SlotKind,
  at: Moment,
) -> Obstacle? {
  obstacle_to_showing(story, kind, at) else obstacle_in_rules(story, section.rules, at)
}

fn obstacle_in_rules(story: Story, rules: Rules, at: Moment) -> Obstacle? {
  if rules.freshness is :up_to(age) and at - story.release > age { return :too_old }
  is_on_topic = rules.topics.is_empty() or story.topics.any(topic => rules.topics.has(topic))
  if is_on_topic { none } else { :wrong_topic }
}
