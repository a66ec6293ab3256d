// The terms that the claims in commands.stet use. They state the rules afresh, and don't call the
// commands' helpers, so that a slip there can't hide in both.
part of commands

spec fn is_about_draft(command: Command) -> Bool {
  command is :open_draft | :edit_draft(_) | :merge(_) | :publish(_) | :discard_draft
}

spec fn is_about_story(command: Command, slug: Name) -> Bool {
  command is :file(named, _, _) | :amend(named, _, _) | :withdraw(named) and named == slug
}

// The story is marked, is otherwise as it was, and isn't breaking news.
spec fn was_withdrawn(before: State, after: State, slug: Name) -> Bool {
  story = before.stories.row(slug) else return false
  after.stories.row(slug) == Story { ..story, is_withdrawn: true } and after.breaking?.slug != slug
}

spec fn was_filed(after: State, plain: Story, details: Details) -> Bool {
  after.stories.row(plain.slug) is some(story) and is_amended(plain, story, none, details)
}

spec fn was_amended(
  before: State,
  after: State,
  slug: Name,
  headline: Headline?,
  details: Details,
) -> Bool {
  before.stories.row(slug) is some(earlier)
    and after.stories.row(slug) is some(later)
    and is_amended(earlier, later, headline, details)
}

// The story has each value that was given, and otherwise the one that it had.
spec fn is_amended(earlier: Story, later: Story, headline: Headline?, details: Details) -> Bool {
  later.slug == earlier.slug
    and later.headline == (headline else earlier.headline)
    and later.release == (details.release else earlier.release)
    and later.topics == (details.topics else earlier.topics)
    and later.priority == (details.priority else earlier.priority)
    and later.has_picture == (details.has_picture else earlier.has_picture)
    and later.is_withdrawn == earlier.is_withdrawn
}

// Breaking news has ended, because the command left its story unfit to be shown.
spec fn was_taken_down(before: State, after: State, command: Command, now: Moment) -> Bool {
  breaking = before.breaking else return false
  after.breaking is none
    and is_about_story(command, breaking.slug)
    and after.stories.row(breaking.slug) is some(story)
    and not may_be_shown(story, :text, now)
}

spec fn is_copy_of_live(draft: Draft, state: State, now: Moment) -> Bool {
  starts_from(draft, state.live) and is_pruned(draft.layout, state.live.layout, state, now)
}

spec fn starts_from(draft: Draft, edition: Edition) -> Bool {
  draft.base == edition.number and draft.start is some(start) and identical(start, edition.layout)
}

// PIN and UNPIN change just the slot that they name, except that a story's earlier pin goes.
spec fn has_pins_after(change: DraftEdit, editor: Str, earlier: Layout, later: Layout) -> Bool {
  every address: Address {
    was = earlier.pins.get(address)
    now = later.pins.get(address)
    match change {
      :pin(named, slug, until) if named == address =>
        now is some(pin) and pin.slug == slug and pin.until == until and pin.editor == editor
      :pin(_, slug, _) if was?.slug == slug => now is none
      :unpin(named) if named == address => now is none
      else => now == was
    }
  }
}

// Each live pin that would have been in force at that moment still has its story in its slot then.
spec fn keeps_live_pins(before: State, after: State, at: Moment) -> Bool {
  every address, pin in before.live.layout.pins {
    is_dead(pin, before, at)
      or (after.live.layout.pins.get(address) is some(kept)
        and kept.slug == pin.slug
        and not is_dead(kept, after, at))
  }
}

spec fn may_lift_to(state: State, address: Address, until: Moment?, now: Moment) -> Bool {
  state.breaking is some(lifted)
    and state.stories.row(lifted.slug) is some(story)
    and could_be_seen(story, state.live.layout, address, until, now)
    and spares_live_pins(state, lifted.slug, address, until, now)
}

// The slot exists and suits the story, and the pin wouldn't end before it could be shown.
spec fn could_be_seen(
  story: Story,
  layout: Layout,
  address: Address,
  until: Moment?,
  now: Moment,
) -> Bool {
  (any section in layout.sections {
    section.name == address.section
      and 1 <= address.number <= section.kinds.size
      and (story.has_picture or section.kinds[address.number - 1] is :text)
  }) and if until is some(end) { now < end and story.release.round_up(tick) < end }
}

// The only pin in force that has this slot or this story has both, and wouldn't outlast `until`.
spec fn spares_live_pins(
  state: State,
  slug: Name,
  named: Address,
  until: Moment?,
  now: Moment,
) -> Bool {
  every address, pin in state.live.layout.pins {
    if (address == named or pin.slug == slug) and not is_dead(pin, state, now) {
      address == named
        and pin.slug == slug
        and if until is some(end) { pin.until is some(earlier) and earlier <= end }
    }
  }
}

// The layout is the merged one, and there's a line for each change that clashed.
spec fn is_merge_of(sides: Sides, layout: Layout, lines: [Text]) -> Bool {
  merged = sides.merge()
  identical(layout, merged.layout)
    and lines.size == merged.clashes.size
    and every i in 0..lines.size {
      lines[i] == "dropped: {display.change_line(merged.clashes[i], sides.mine.layout)}"
    }
}
