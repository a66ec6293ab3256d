// The commands that write. Each one edits a copy of the State, which is discarded if the command is
// refused.
import ./names { Headline, Name }
import ./protocol { Command }
import ./replies { refusal, Reply, time_text }
import ./state { max_stories, State }
import ./stories { Details, Story }

pub fn run(edit state: State, command: Command, now: Moment) -> Reply {
  match command {
    :file(slug, headline, details) => file(edit state, slug, headline, details, now)
  }
}

// ## Stories

fn file(edit state: State, slug: Name, headline: Headline, details: Details, now: Moment) -> Reply {
  if state.stories.has(slug) {
    fail refusal(:exists, "there's already a story called {slug}")
  }

  if state.stories.size() >= max_stories {
    fail refusal(:full, "the desk holds {max_stories} stories")
  }

  var story = Story { slug, headline, release: now }
  story.apply(details)
  state.stories.insert(slug, story)
  Reply { summary: "filed {slug} for release at {time_text(story.release)}" }
}
