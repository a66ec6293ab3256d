// The commands that only read.
import ./changes
import ./comparing
import ./display
import ./explanations { Evidence }
import ./front_page
import ./layouts { Layout }
import ./names { Name }
import ./protocol { Query, Source, Subject, Verb }
import ./replies { columns, Reply, time_text }
import ./state { State }
import ./stories { Story }

const stories_per_reply = 100

pub fn run(state: State, query: Query, editor: Str, now: Moment) -> Reply {
  // **PAGE prints the live page, and PREVIEW prints the page of the editor's own draft.**
  claim if query is :page(:live, at) {
    succeeds
      and result.lines
        == display.page_lines(front_page.from_all_stories(state, state.live.layout, at))
  }

  claim if query is :page(:draft, at) {
    match state.drafts.row(editor) {
      some(draft) => succeeds
        and result.lines == display.page_lines(front_page.from_all_stories(state, draft.layout, at))
      none => fails
    }
  }

  match query {
    :help => help()
    :stories(after) => list_stories(state, after, now)
    :layout(source) => {
      (title, layout) = choose_layout(state, source, editor)
      Reply { summary: "layout of {title}", lines: display.layout_lines(layout) }
    }
    :changes(source) => list_changes(state, source, editor, now)
    :page(source, at) => {
      (title, layout) = choose_layout(state, source, editor)
      Reply {
        summary: "page of {title} at {time_text(at)}",
        lines: display.page_lines(front_page.from_all_stories(state, layout, at)),
      }
    }
    :why(subject, source, at) => explain(state, choose_layout(state, source, editor).1, subject, at)
  }
}

// Returns what a reply calls the layout, and the layout.
fn choose_layout(state: State, source: Source, editor: Str) -> (Text, Layout) {
  match source {
    :live => (state.live.describe(), state.live.layout)
    :draft => ("your draft", state.draft(editor).layout)
  }
}

fn list_changes(state: State, source: Source, editor: Str, now: Moment) -> Reply {
  draft = state.draft(editor)
  start = comparing.start(state, draft, now)
  side = comparing.side(state, draft, source, now)
  lines = changes.between(start, side).map(change => display.change_line(change, side.layout))
  Reply { summary: "{lines.size.with_noun("change", "changes")} since edition {draft.base}", lines }
}

fn explain(state: State, layout: Layout, subject: Subject, at: Moment) -> Reply {
  evidence = Evidence {
    page: front_page.from_all_stories(state, layout, at),
    sections: layout.sections,
    stories: state.stories.all().values(),
    breaking: state.breaking,
  }

  match subject {
    :slot(address) => evidence.explain_slot(address)
    :story(slug) => evidence.explain_story(state.story(slug))
  }
}

fn help() -> Reply {
  Reply {
    summary: "these are the commands, and a TIME is like now, +90m or 2027-01-07T18:00:00Z",
    lines: Verb.all.map(verb => copy verb.usage),
  }
}

fn list_stories(state: State, after: Name?, now: Moment) -> Reply {
  start: Text = if after is some(slug) { slug } else { "" }
  listed = state.stories.all().after(start).limit(stories_per_reply).values()
  var summary = "{listed.size} of {state.stories.size().with_noun("story", "stories")}"
  if listed.last() is some(last) and state.stories.all().after(last.slug).limit(1).count() > 0 {
    summary.add(", and STORIES after={last.slug} lists more")
  }

  Reply { summary, lines: columns(listed.map(story => story_row(story, now))) }
}

fn story_row(story: Story, now: Moment) -> List<Text> {
  [
    story.slug,
    story.status(now).name,
    time_text(story.release),
    "priority={story.priority}",
    if story.has_picture { "picture=yes" } else { "picture=no" },
    "topics={story.topics.join(",")}",
    story.headline,
  ]
}
