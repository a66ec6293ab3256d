// The terms that the claims in commands.stet use. They state the rules afresh, and don't call the
// commands' helpers, so that a slip there can't hide in both.
part of commands

spec fn is_about_draft(command: Command) -> Bool {
  command is :open_draft | :edit_draft(_) | :merge(_) | :publish(_) | :discard_draft
}

spec fn is_about_story(command: Command, slug: Name) -> Bool {
  command is :file(named, _, _) | :amend(named, _, _) | :withdraw(named) and named == slug
}

// The story is marked, is otherwise as it was, and isn't breaking news.
spec fn was_withdrawn(before: State, after: State, slug: Name) -> Bool {
  story = before.stories.row(slug) else return false
  after.stories.row(slug) == Story { ..story, is_withdrawn: true } and after.breaking?.slug != slug
}

spec fn was_filed(after: State, plain: Story, details: Details) -> Bool {
  after.stories.row(plain.slug) is some(story) and is_amended(plain, story, none, details)
}

spec fn was_amended(
  before: State,
  after: State,
  slug: Name,
  headline: Headline?,
  details: Details,
) -> Bool {
  before.stories.row(slug) is some(earlier)
    and after.stories.row(slug) is some(later)
    and is_amended(earlier, later, headline, details)
}

// The story has each value that was given, and otherwise the one that it had.
spec fn is_amended(earlier: Story, later: Story, headline: Headline?, details: Details) -> Bool {
  later.slug == earlier.slug
    and later.headline == (headline else earlier.headline)
    and later.release == (details.release else earlier.release)
    and later.topics == (details.topics else earlier.topics)
    and later.priority == (details.priority else earlier.priority)
    and later.has_picture == (details.has_picture else earlier.has_picture)
    and later.is_withdrawn == earlier.is_withdrawn
}

// The story is gone, and it was either withdrawn or older than `age`.
spec fn was_purged(before: State, after: State, slug: Name, age: Duration, now: Moment) -> Bool {
  story = before.stories.row(slug) else return false
  after.stories.row(slug) is none
    and (story.is_withdrawn or story.release.micros() + age.micros() < now.micros())
}

// Breaking news has ended, because the command left its story unfit to be shown.
spec fn was_taken_down(before: State, after: State, command: Command, now: Moment) -> Bool {
  breaking = before.breaking else return false
  after.breaking is none
    and is_about_story(command, breaking.slug)
    and after.stories.row(breaking.slug) is some(story)
    and not may_be_shown(story, :text, now)
}

spec fn is_copy_of_live(draft: Draft, state: State, now: Moment) -> Bool {
  starts_from(draft, state.live) and is_pruned(draft.layout, state.live.layout, state, now)
}

spec fn starts_from(draft: Draft, edition: Edition) -> Bool {
  draft.base == edition.number and draft.start is some(start) and identical(start, edition.layout)
}

// It has the whole layout's sections, and just those of its pins that could still apply.
spec fn is_pruned(pruned: Layout, whole: Layout, state: State, now: Moment) -> Bool {
  pruned.sections == whole.sections
    and (every address, pin in pruned.pins { whole.pins.get(address) == pin })
    and every address, pin in whole.pins {
      pruned.pins.has(address) == not is_dead(pin, state, now)
    }
}

spec fn is_dead(pin: Pin, state: State, now: Moment) -> Bool {
  (pin.until is some(until) and until <= now) or state.stories.row(pin.slug)?.is_withdrawn == true
}

// PIN and UNPIN change just the slot that they name, except that a story's earlier pin goes.
spec fn has_pins_after(change: DraftEdit, editor: Str, earlier: Layout, later: Layout) -> Bool {
  every address: Address {
    was = earlier.pins.get(address)
    now = later.pins.get(address)
    match change {
      :pin(named, slug, until) if named == address =>
        now is some(pin) and pin.slug == slug and pin.until == until and pin.editor == editor
      :pin(_, slug, _) if was?.slug == slug => now is none
      :unpin(named) if named == address => now is none
      else => now == was
    }
  }
}

// The layout is the merged one, and there's a line for each change that clashed.
spec fn is_merge_of(sides: Sides, layout: Layout, lines: [Text]) -> Bool {
  merged = sides.merge()
  identical(layout, merged.layout)
    and lines.size == merged.clashes.size
    and every i in 0..lines.size {
      lines[i] == "dropped: {display.change_line(merged.clashes[i], sides.mine)}"
    }
}
