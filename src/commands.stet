// The commands that write. Each one edits a copy of the State, which is discarded if the command is
// refused.
import ./names { Headline, Name }
import ./protocol { Command }
import ./replies { refusal, Reply, time_text }
import ./state { max_stories, State }
import ./stories { Details, Story }

pub fn run(edit state: State, command: Command, now: Moment) -> Reply {
  match command {
    :file(slug, headline, details) => file(edit state, slug, headline, details, now)
    :amend(slug, headline, details) => amend(edit state, slug, headline, details)
    :withdraw(slug) => withdraw(edit state, slug)
  }
}

// ## Stories

fn file(edit state: State, slug: Name, headline: Headline, details: Details, now: Moment) -> Reply {
  if state.stories.has(slug) {
    fail refusal(:exists, "there's already a story called {slug}")
  }

  if state.stories.size() >= max_stories {
    fail refusal(:full, "the desk holds {max_stories} stories")
  }

  var story = Story { slug, headline, release: now }
  story.apply(details)
  state.stories.insert(slug, story)
  Reply { summary: "filed {slug} for release at {time_text(story.release)}" }
}

fn amend(edit state: State, slug: Name, headline: Headline?, details: Details) -> Reply {
  var story = usable_story(state, slug)
  story.apply(details)
  if headline is some(text) { story.headline = text }
  summary = "amended {slug}, whose release is at {time_text(story.release)}"
  state.stories.put(slug, story)
  Reply { summary }
}

fn withdraw(edit state: State, slug: Name) -> Reply {
  state.stories.put(slug, Story { ..state.story(slug), is_withdrawn: true })
  Reply { summary: "withdrew {slug}" }
}

fn usable_story(state: State, slug: Name) -> Story {
  story = state.story(slug)
  if story.is_withdrawn { fail refusal(:withdrawn, "{slug} has been withdrawn") }
  story
}
