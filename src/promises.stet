// Rules that span several commands. Each function plays them out from any stored data, and is
// proved to return true. Nothing calls them, and main.stet imports this so that they're proved.
import ./commands
import ./names { Name }
import ./protocol { Command, Source }
import ./queries
import ./state { State }

// **A preview shows the page that any editor would see once the draft was published.**
pub fn preview_matches_publishing(
  edit state: State,
  editor: Str,
  reader: Str,
  over: Int?,
  now: Moment,
  at: Moment,
) -> Bool fails nothing {
  claim result

  preview = page_seen(state, :draft, editor, now, at)
  _ = commands.run(edit state, :publish(over), editor, now) catch _ { return true }
  preview is not none and page_seen(state, :live, reader, now, at) == preview
}

// **Nothing that's done to a draft changes the live page, until it's published.**
pub fn drafting_leaves_live_page(
  edit state: State,
  command: Command,
  editor: Str,
  reader: Str,
  now: Moment,
  at: Moment,
) -> Bool fails nothing {
  claim result

  if command is not :open_draft | :edit_draft(_) | :merge(_) | :discard_draft { return true }
  before = page_seen(state, :live, reader, now, at)
  _ = commands.run(edit state, command, editor, now) catch _ { return true }
  before is not none and page_seen(state, :live, reader, now, at) == before
}

// **Breaking news can always be lifted, and that leaves the page as if it had never run.**
pub fn lifting_restores_page(
  edit state: State,
  slug: Name,
  editor: Str,
  lifter: Str,
  now: Moment,
  later: Moment,
  at: Moment,
) -> Bool fails nothing {
  claim result

  if state.breaking is not none { return true }
  before = page_seen(state, :live, editor, now, at)
  _ = commands.run(edit state, :start_breaking(slug), editor, now) catch _ { return true }
  _ = commands.run(edit state, :lift_breaking, lifter, later) catch _ { return false }
  before is not none and page_seen(state, :live, lifter, later, at) == before
}

// Returns the lines that PAGE or PREVIEW prints for the moment `at`, or none if it's refused.
fn page_seen(state: State, source: Source, editor: Str, now: Moment, at: Moment) -> List<Text>? {
  reply = queries.run(state, :page(source, at), editor, now) catch _ { return none }
  reply.lines
}
