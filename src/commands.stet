// The commands that write, apart from PURGE, which is in purging.stet. Each one edits a copy of the
// State, which is discarded if the command is refused.
part command_terms

import ./clock { tick }
import ./comparing
import ./dead_pins { is_dead, is_pruned, without_dead_pins }
import ./disk
import ./display
import ./front_page
import ./layouts { Address, Layout, max_sections, Pin }
import ./merging { Sides }
import ./names { Headline, Name }
import ./pages { may_be_shown }
import ./pin_history { TimedPins }
import ./protocol { Command, DraftEdit }
import ./replies { refusal, Refusal, Reply, time_text }
import ./state { Breaking, Draft, Edition, max_stories, State }
import ./stories { Details, Story }

pub fn run(edit state: State, command: Command, editor: Str, now: Moment) -> Reply {
  // **Only publishing and LIFT to= change the live layout,** so nothing else can disturb a pin.
  claim command is :publish(_) | :lift_and_pin(_, _) or identical(state.live, old state.live)

  // Publishing makes the editor's draft live, just as it is.
  claim if succeeds and command is :publish(_) {
    (old state).drafts.get(editor) is some(draft) and identical(state.live.layout, draft.layout)
  }

  // **A plain LIFT always ends breaking news.**
  claim if command is :lift_breaking {
    state.breaking is none and succeeds == (old state.breaking is not none)
  }

  // **LIFT to= ends it and pins its story, in an edition that has no other change.**
  claim if succeeds and command is :lift_and_pin(address, until) {
    (old state).breaking is some(lifted)
      and state.breaking is none
      and state.live.number == old state.live.number + 1
      and state.live.editor == editor
      and state.live.lifted_in.get(lifted.slug) == state.live.number
      and state.live.layout.sections == old state.live.layout.sections
      and has_pins_after(
        :pin(address, lifted.slug, until),
        editor,
        old state.live.layout,
        state.live.layout,
      )
  }

  // **No later edition forgets such a lift while its story is still pinned.**
  claim every slug, edition in old state.live.lifted_in {
    if succeeds and state.live.layout.has_pin_for(slug) {
      state.live.lifted_in.get(slug) is some(later)
        and (later == edition or later == state.live.number)
    }
  }

  // **No lift costs an editor a pin, either now or later.**
  claim if succeeds and command is :lift_breaking | :lift_and_pin(_, _) {
    every at: Moment { at < now or keeps_live_pins(old state, state, at) }
  }

  // BREAKING and LIFT print the live page as they leave it.
  claim if succeeds and command is :start_breaking(_) | :lift_breaking | :lift_and_pin(_, _) {
    result.lines == display.page_lines(front_page.from_shortlist(state, state.live.layout, now))
  }

  // **A command does what it was asked to, and is only refused for a good reason.**
  claim if command is :start_breaking(slug) {
    succeeds == ((old state).stories.row(slug) is some(story) and may_be_shown(story, :text, now))
      and (fails or state.breaking?.slug == slug)
  }

  claim if command is :lift_and_pin(address, until) and (old state).is_valid() {
    succeeds == may_lift_to(old state, address, until, now)
  }

  claim if command is :withdraw(slug) {
    succeeds == ((old state).stories.row(slug) is not none)
      and (fails or was_withdrawn(old state, state, slug))
  }

  claim if command is :file(slug, headline, details) {
    succeeds == ((old state).stories.row(slug) is none and (old state).stories.size() < 20_000)
      and (fails or was_filed(state, Story { slug, headline, release: now }, details))
  }

  claim if command is :amend(slug, headline, details) {
    succeeds == ((old state).stories.row(slug) is some(story) and not story.is_withdrawn)
      and (fails or was_amended(old state, state, slug, headline, details))
  }

  // **A draft loses nothing that its editor didn't remove, and remembers which edition it's of.**
  claim if command is :open_draft {
    succeeds and state.drafts.row(editor) is some(draft) and match (old state).drafts.row(editor) {
      some(earlier) => identical(draft, earlier)
      none => is_copy_of_live(draft, old state, now)
    }
  }

  claim if succeeds and command is :edit_draft(change) {
    (old state).drafts.row(editor) is some(earlier)
      and state.drafts.row(editor) is some(later)
      and later.base == earlier.base
      and identical(later.start, earlier.start)
      and has_pins_after(change, editor, earlier.layout, later.layout)
      and (change is :set_section(_, _) | :drop_section(_)
        or later.layout.sections == earlier.layout.sections)
  }

  // **MERGE saves the merged layout, and only drops changes that it lists, for the edition named.**
  claim if succeeds and command is :merge(under) {
    (old state).drafts.row(editor) is some(earlier)
      and state.drafts.row(editor) is some(later)
      and (under is none or under == state.live.number)
      and starts_from(later, state.live)
      and is_merge_of(comparing.both_sides(old state, earlier, now), later.layout, result.lines)
      and (under is not none or result.lines.is_empty())
      and later.layout.sections.size <= 30
  }

  // **It leaves the other editors' drafts, the other stories and any breaking news as they were.**
  claim every owner: Text {
    (owner == editor and is_about_draft(command))
      or identical(state.drafts.row(owner), (old state).drafts.row(owner))
  }

  claim every slug: Name {
    is_about_story(command, slug) or state.stories.row(slug) == (old state).stories.row(slug)
  }

  claim command is :start_breaking(_) | :lift_breaking | :lift_and_pin(_, _)
    or state.breaking == old state.breaking
    or was_taken_down(old state, state, command, now)

  // An amendment that embargoes the breaking story does end breaking news.
  claim if succeeds and command is :amend(slug, _, _) and state.breaking?.slug == slug {
    state.stories.row(slug) is some(story) and story.release <= now
  }

  claim if succeeds and (old state).is_valid() { state.is_valid() }

  match command {
    :file(slug, headline, details) => file(edit state, slug, headline, details, now)
    :amend(slug, headline, details) => amend(edit state, slug, headline, details, now)
    :withdraw(slug) => withdraw(edit state, slug, now)
    :open_draft => open_draft(edit state, editor, now)
    :edit_draft(change) => edit_draft(edit state, change, editor, now)
    :merge(under) => merge(edit state, under, editor, now)
    :publish(over) => publish(edit state, over, editor, now)
    :discard_draft => discard_draft(edit state, editor)
    :start_breaking(slug) => start_breaking(edit state, slug, editor, now)
    :lift_breaking => lift_breaking(edit state, now)
    :lift_and_pin(address, until) => lift_and_pin(edit state, address, until, editor, now)
  }
}

// ## Stories

fn file(edit state: State, slug: Name, headline: Headline, details: Details, now: Moment) -> Reply {
  if state.stories.has(slug) {
    fail refusal(:exists, "there's already a story called {slug}")
  }

  if state.stories.size() >= max_stories {
    fail refusal(:full, "the desk holds {max_stories} stories, so PURGE some")
  }

  var story = Story { slug, headline, release: now }
  story.apply(details)
  state.stories.insert(slug, story)
  Reply { summary: "filed {slug} for release at {time_text(story.release)}" }
}

fn amend(
  edit state: State,
  slug: Name,
  headline: Headline?,
  details: Details,
  now: Moment,
) -> Reply {
  var story = usable_story(state, slug)
  story.apply(details)
  if headline is some(text) { story.headline = text }
  save_story(
    edit state,
    slug,
    story,
    "amended {slug}, whose release is at {time_text(story.release)}",
    now,
  )
}

fn withdraw(edit state: State, slug: Name, now: Moment) -> Reply {
  story = Story { ..state.story(slug), is_withdrawn: true }
  save_story(edit state, slug, story, "withdrew {slug}", now)
}

// Breaking news ends if its story may no longer be shown, so that it can't come back by surprise.
fn save_story(edit state: State, slug: Name, story: Story, summary: Str, now: Moment) -> Reply {
  state.stories.put(slug, story)
  if state.is_breaking(slug) and story.status(now) is not :released {
    state.breaking = none
    return Reply { summary: "{summary}, and lifted breaking news" }
  }

  Reply { summary }
}

fn usable_story(state: State, slug: Name) -> Story {
  story = state.story(slug)
  if story.is_withdrawn { fail refusal(:withdrawn, "{slug} has been withdrawn") }
  story
}

// ## Drafts

fn open_draft(edit state: State, editor: Str, now: Moment) -> Reply {
  is_new = not state.drafts.has(editor)
  if is_new {
    layout = without_dead_pins(state.live.layout, state, now)
    state.drafts.insert(editor, Draft {
      base: state.live.number,
      layout,
      start: state.live.layout,
      timed_pins: TimedPins.of(layout),
    })
  }

  draft = state.draft(editor)
  Reply {
    summary: "{if is_new { "opened a" } else { "resumed your" }} draft of edition {draft.base}",
    lines: display.layout_lines(draft.layout),
  }
}

fn edit_draft(edit state: State, change: DraftEdit, editor: Str, now: Moment) -> Reply {
  var draft = state.draft(editor)
  summary = match change {
    :set_section(name, settings) => {
      draft.layout.set_section(name, settings)
      "set section {name}"
    }
    :drop_section(name) => {
      draft.layout.drop_section(name)
      "dropped section {name}"
    }
    :pin(address, slug, until) => pin_story(
      edit draft.layout,
      address,
      usable_story(state, slug),
      Pin { slug, editor, until },
      now,
    )
    :unpin(address) => "unpinned {draft.layout.unpin(address).slug} from {address}"
  }

  pin_history.note_edit(edit draft, now)
  state.drafts.put(editor, draft)
  Reply { summary }
}

// Refuses a pin that, as things stand, would never be seen.
fn pin_story(edit layout: Layout, address: Address, story: Story, pin: Pin, now: Moment) -> Text {
  slot = layout.slot(address)
  if slot.kind is :picture and not story.has_picture {
    fail refusal(:no_picture, "{address} needs a picture, and {story.slug} has none")
  }

  if pin.has_expired(now) { fail refusal(:past, "that pin would already have expired") }
  if pin.has_expired(story.release.round_up(tick)) {
    fail refusal(:embargoed, "that pin would expire before {story.slug} is released")
  }

  var summary = "pinned {story.slug} at {address}"
  if slot.pin is some(replaced) and replaced.slug != story.slug {
    summary.add(", in place of {replaced.slug}")
  }

  layout.pin(address, pin)
  summary
}

// Changes that clash are only dropped if the editor names the edition that they give way to.
fn merge(edit state: State, under: Int?, editor: Str, now: Moment) -> Reply {
  claim if succeeds and (old state).is_valid() { state.is_valid() }

  draft = state.draft(editor)
  sides = comparing.both_sides(state, draft, now)
  live = copy state.live
  if under is some(named) and named != live.number {
    fail refusal(:stale, "{live.describe()} is live, and not edition {named}")
  }

  merged = sides.merge()
  clashes = merged.clashes.map(change => display.change_line(change, sides.mine.layout))
  if under is none and not clashes.is_empty() {
    count = clashes.size.with_noun("change", "changes")
    advice = "which MERGE under={live.number} would drop"
    message = "{live.describe()} clashes with {count} of yours, {advice}"
    fail Refusal { code: :clash, message, lines: clashes }
  }

  size = merged.layout.sections.size
  if size > max_sections {
    fail refusal(
      :full,
      "that would make {size} sections, and a page can have at most {max_sections}",
    )
  }

  state.drafts.put(editor, Draft {
    base: live.number,
    layout: merged.layout,
    start: live.layout,
    timed_pins: pin_history.after_merge(draft, sides.live, merged.layout, now),
  })

  Reply {
    summary: "your draft now starts from edition {live.number}",
    lines: clashes.map(line => "dropped: {line}"),
  }
}

// An editor can only replace the edition that their draft came from, or one that they name.
fn publish(edit state: State, over: Int?, editor: Str, now: Moment) -> Reply {
  claim succeeds
    == ((old state).drafts.get(editor) is some(draft)
      and (over == old state.live.number or (over is none and draft.base == old state.live.number)))

  draft = state.draft(editor)
  live = state.live.number
  if (over else draft.base) != live {
    verbs = if draft.start is none { "DISCARD" } else { "MERGE or DISCARD" }
    advice = "{verbs} your draft, or replace that edition with PUBLISH over={live}"
    fail refusal(:stale, "{state.live.describe()} is live, so {advice}")
  }

  state.publish(draft.layout, editor, :published(draft), now)
  state.drafts.remove(editor)
  disk.count_published_draft(edit state, draft.layout)
  Reply { summary: "published edition {state.live.number}" }
}

fn discard_draft(edit state: State, editor: Str) -> Reply {
  draft = state.draft(editor)
  state.drafts.remove(editor)
  Reply { summary: "discarded your draft of edition {draft.base}" }
}

// ## Breaking news

fn start_breaking(edit state: State, slug: Name, editor: Str, now: Moment) -> Reply {
  story = usable_story(state, slug)
  if story.status(now) is :embargoed {
    fail refusal(:embargoed, "{slug} isn't released until {time_text(story.release)}")
  }

  var summary = "{slug} is breaking news"
  if state.breaking is some(earlier) and earlier.slug != slug {
    summary.add(", in place of {earlier.slug}")
  }

  if not state.is_breaking(slug) { state.breaking = Breaking { slug, editor, since: now } }
  Reply {
    summary,
    lines: display.page_lines(front_page.from_shortlist(state, state.live.layout, now)),
  }
}

fn lift_breaking(edit state: State, now: Moment) -> Reply {
  lifted = state.breaking.take() else fail refusal(:missing, "there's no breaking news")
  Reply {
    summary: "{lifted.slug} is no longer breaking news",
    lines: display.page_lines(front_page.from_shortlist(state, state.live.layout, now)),
  }
}

// The new edition is made from the live layout, so no draft has any part in it.
fn lift_and_pin(
  edit state: State,
  address: Address,
  until: Moment?,
  editor: Str,
  now: Moment,
) -> Reply {
  claim if succeeds {
    every at: Moment { at < now or keeps_live_pins(old state, state, at) }
  }

  claim if (old state).is_valid() { succeeds == may_lift_to(old state, address, until, now) }
  claim if succeeds and (old state).is_valid() { state.is_valid() }

  slug = state.breaking?.slug else fail refusal(:missing, "there's no breaking news")
  var layout = state.live.layout
  _ = pin_story(edit layout, address, usable_story(state, slug), Pin { slug, editor, until }, now)
  check_restored(without_dead_pins(state.live.layout, state, now), layout)

  state.publish(layout, editor, :lifted(slug), now)
  lifted = lift_breaking(edit state, now)
  Reply {
    summary: "{lifted.summary}, and is pinned at {address} in edition {state.live.number}",
    lines: lifted.lines,
  }
}

// Lifting has to restore the earlier pins, so unlike PIN it can't replace, move or shorten one.
fn check_restored(earlier: Layout, later: Layout) {
  claim succeeds == every address, pin in earlier.pins {
    later.pins.get(address) is some(kept) and kept.continues(pin)
  }

  for address, pin in earlier.pins {
    if not (later.pins.get(address) is some(kept) and kept.continues(pin)) {
      fail refusal(
        :pinned,
        "{address} has {pin.slug} {display.pin_text(pin)}, which lifting has to restore",
      )
    }
  }
}
