// The commands that only read.
import ./names { Name }
import ./protocol { Query, Verb }
import ./replies { columns, Reply, time_text }
import ./state { State }
import ./stories { Story }

const stories_per_reply = 100

pub fn run(state: State, query: Query, now: Moment) -> Reply {
  match query {
    :help => help()
    :stories(after) => list_stories(state, after, now)
  }
}

fn help() -> Reply {
  Reply {
    summary: "these are the commands, and a TIME is like now, +90m or 2027-01-07T18:00:00Z",
    lines: Verb.all.map(verb => copy verb.usage),
  }
}

fn list_stories(state: State, after: Name?, now: Moment) -> Reply {
  start: Text = if after is some(slug) { slug } else { "" }
  listed = state.stories.all().after(start).limit(stories_per_reply).values()
  var summary = "{listed.size} of {state.stories.size().with_noun("story", "stories")}"
  if listed.last() is some(last) and state.stories.all().after(last.slug).limit(1).count() > 0 {
    summary.add(", and STORIES after={last.slug} lists more")
  }

  Reply { summary, lines: columns(listed.map(story => story_row(story, now))) }
}

fn story_row(story: Story, now: Moment) -> List<Text> {
  [
    story.slug,
    story.status(now).name,
    time_text(story.release),
    "priority={story.priority}",
    if story.has_picture { "picture=yes" } else { "picture=no" },
    "topics={story.topics.join(",")}",
    story.headline,
  ]
}
