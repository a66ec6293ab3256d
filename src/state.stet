// The stored data, and the rules that every change to it has to follow. The fields `lifted_in`,
// `timed_pins` and `run_outs` are records for merging, which pin_history.stet explains.
import server/saved_state
import server/store
import ./layouts { Layout }
import ./names { Name }
import ./pin_history { Origin, RunOuts, TimedPins }
import ./replies { refusal }
import ./stories { Story }

pub const max_stories = 20_000

// The layout that readers see. Edition 0 is the empty page of a new desk.
pub data Edition {
  number: Int = 0,
  editor: Text = "",
  layout: Layout = Layout.new(),
  lifted_in: Map<Name, Int> = Map(),  // the last edition in which LIFT to= pinned each pinned story
}

pub fn Edition.describe(self) -> Text {
  if @number == 0 { "edition 0" } else { "edition {@number} by {@editor}" }
}

// `base` is the number of the edition that the draft starts from, and `start` is that edition's
// layout. A draft that an older desk saved may have no `start` or no `timed_pins`.
pub data Draft { base: Int, layout: Layout, start: Layout? = none, timed_pins: TimedPins? = none }

pub data Breaking { slug: Name, editor: Text, since: Moment }

pub data State {
  stories: store.Table<Name, Story> = store.Table(max_rows: max_stories),
  live: Edition = Edition {},
  breaking: Breaking? = none,
  drafts: store.Table<Text, Draft> = store.Table(),  // by editor
  run_outs: RunOuts = store.Table(),
  unchecked_removals: Int = 0,  // disk.stet keeps this count.
}

pub State is store.Tables

pub const database = saved_state.Database<State>.new()

// Makes the next edition, and keeps the records of it that merging needs.
pub fn State.publish(edit self, take layout: Layout, editor: Str, origin: Origin, now: Moment) {
  pin_history.note_run_outs(edit @run_outs, @live.layout, layout, origin, now)
  lifted_in = pin_history.lifts_after(@live, layout, origin)
  @live = Edition { number: @live.number + 1, editor, layout, lifted_in }
}

// ## The rules

pub State is saved_state.Stored {
  // This runs after every change, and nothing is saved if a rule is broken.
  fn rules(before: State, after: State, edit tx: saved_state.Tx) {
    stays_withdrawn = after.stories.all_changes(before.stories, (_, was, now) => {
      not (was is some(earlier)
        and earlier.is_withdrawn
        and now is some(later)
        and not later.is_withdrawn)
    })

    kept_stays_withdrawn = tx.keeps_rule("a withdrawn story stays withdrawn", stays_withdrawn)
    proved require kept_stays_withdrawn

    keeps_stories =
      after.stories.size() >= before.stories.size() or after.has_all_protected_stories()
    tx.guard_rule("a story isn't removed while it's pinned or breaking", keeps_stories)

    is_numbered = after.live == before.live or after.live.number == before.live.number + 1
    kept_is_numbered =
      tx.keeps_rule("the live layout only changes as the next edition", is_numbered)
    proved require kept_is_numbered

    leaves_pins = after.breaking == before.breaking
      or after.live == before.live
      or (after.breaking is none
        and before.breaking is some(lifted)
        and after.live.layout.only_pins(lifted.slug, before.live.layout))
    kept_leaves_pins =
      tx.keeps_rule("breaking news only changes the live layout to pin a lifted story", leaves_pins)
    proved require kept_leaves_pins

    if not tx.skips_proof {
      proved require if before.is_valid() { after.is_valid() }
    }
  }
}

// Each story is stored under its own slug, and none that's pinned or breaking is missing. A
// breaking story hasn't been withdrawn.
pub spec fn State.is_valid(self) -> Bool {
  (every slug: Name {
    if @stories.row(slug) is some(story) { story.slug == slug }
  })
    and (if @breaking is some(breaking) { @stories.row(breaking.slug)?.is_withdrawn == false })
    and @has_stories_for(@live.layout)
    and every editor: Text {
      if @drafts.row(editor) is some(draft) {
        @has_stories_for(draft.layout) and if draft.start is some(start) { @has_stories_for(start) }
      }
    }
}

spec fn State.has_stories_for(self, layout: Layout) -> Bool {
  every _, pin in layout.pins { @stories.row(pin.slug) is not none }
}

pub proof fn new_state_is_valid() { claim State {}.is_valid() }

// The story is breaking news, or is pinned in the live layout, in anyone's draft or in the layout
// that a draft started from.
pub spec fn State.is_chosen(self, slug: Name) -> Bool {
  @breaking?.slug == slug or @is_pinned(slug)
}

spec fn State.is_pinned(self, slug: Name) -> Bool {
  @live.layout.has_pin_for(slug) or any editor: Text {
    @drafts.row(editor) is some(draft)
      and (draft.layout.has_pin_for(slug)
        or (draft.start is some(start) and start.has_pin_for(slug)))
  }
}

fn State.has_all_protected_stories(self) -> Bool {
  @protected_slugs().all(slug => @stories.has(slug))
}

// Returns the stories that mustn't be removed, which are the chosen ones and any that a draft's
// record of its pins names.
pub fn State.protected_slugs(self) -> Set<Name> {
  claim every slug: Name {
    if @is_chosen(slug) { result.has(slug) }
  }

  var slugs = @live.layout.pinned_slugs()

  // The drafts are read one at a time, since there may be no room for a copy of them all.
  editors = @drafts.all().keys()
  for done, editor in editors {
    invariant every _, pin in @live.layout.pins { slugs.has(pin.slug) }
    invariant every i in 0..done {
      if @drafts.row(editors[i]) is some(draft) {
        (every _, pin in draft.layout.pins { slugs.has(pin.slug) })
          and if draft.start is some(start) {
            every _, pin in start.pins { slugs.has(pin.slug) }
          }
      }
    }

    draft = @drafts.get(editor) else panic("each key has a row")
    slugs.add_all(draft.layout.pinned_slugs())
    if draft.start is some(start) { slugs.add_all(start.pinned_slugs()) }
    slugs.extend(pin_history.recorded_slugs(draft))
  }

  if @breaking is some(breaking) { slugs.add(breaking.slug) }
  slugs
}

// ## Looking things up

pub fn State.story(self, slug: Name) -> Story {
  @stories.get(slug) else fail refusal(:missing, "there's no story called {slug}")
}

// Returns a story that's pinned or breaking.
pub fn State.chosen_story(self, slug: Name) -> Story {
  @stories.get(slug) else panic("a story isn't removed while it's pinned or breaking")
}

pub fn State.draft(self, editor: Str) -> Draft {
  @drafts.get(editor) else fail refusal(:no_draft, "open a draft first, with DRAFT")
}

pub fn State.is_withdrawn(self, slug: Name) -> Bool { @stories.get(slug)?.is_withdrawn == true }

pub fn State.is_breaking(self, slug: Name) -> Bool {
  @breaking is some(breaking) and breaking.slug == slug
}
