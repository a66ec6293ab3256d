import ./fake_desk { noon }
import ./front_page
import ./layouts { Layout, Pin, Settings }
import ./state { Breaking, State }

// There are more stories than slots, so most have to be left off the shortlist.
type StoryId = Int where 0 <= it < 16
type Hour = Int where -3 <= it <= 1
type Topic = news | sport | arts
type FewTopics = List<Topic> where it.size <= 2
type FewKinds = List<SlotKind> where 1 <= it.size <= 3

data DrawnStory { topics: FewTopics, is_major: Bool, release: Hour, has_picture: Bool }
data DrawnSection { topics: FewTopics, is_fresh: Bool, kinds: FewKinds }

fn slug_of(story: Int) -> Name { Name("s{story}") }

fn names_of(topics: FewTopics) -> List<Name> { topics.map(topic => Name(topic.name)) }

fn state_with(stories: [DrawnStory]) -> State {
  var state = State {}
  for number, story in stories {
    state.stories.insert(slug_of(number), Story {
      slug: slug_of(number),
      headline: "Story",
      release: noon + story.release * 1h,
      topics: names_of(story.topics),
      priority: if story.is_major { 9 } else { 1 },
      has_picture: story.has_picture,
    })
  }

  state
}

fn layout_with(sections: [DrawnSection], pins: [StoryId?]) -> Layout {
  var layout = Layout.new()
  for number, section in sections {
    layout.set_section(Name("p{number}"), Settings {
      kinds: section.kinds,
      topics: names_of(section.topics),
      freshness: if section.is_fresh { :up_to(2h) } else { :any_age },
    })
  }

  for index, slot in layout.slots() {
    if index % 2 == 1 and pins[index / 2] is some(story) {
      layout.pin(slot.address(), Pin { slug: slug_of(story), editor: "ann" })
    }
  }

  layout
}

test "a shortlist gives the same page as all the stories do, whichever story is breaking" (
  stories: [DrawnStory; 16],
  sections: [DrawnSection; 3],
  pins: [StoryId?; 4],
) {
  var state = state_with(stories)
  layout = layout_with(sections, pins)
  expect front_page.from_shortlist(state, layout, noon)
    == front_page.from_all_stories(state, layout, noon)
  for story in 0..stories.size {
    state.breaking = Breaking { slug: slug_of(story), editor: "ann", since: noon }
    expect front_page.from_shortlist(state, layout, noon)
      == front_page.from_all_stories(state, layout, noon)
  }
}

test "a shortlist has a story for each slot, and one to spare" {
  section = Section { name: "lead", kinds: [:text, :text] }
  var shortlist = Shortlist([section], noon)
  for age in [5, 1, 4, 2, 6, 3] {
    shortlist.offer(Story { slug: slug_of(age), headline: "Story", release: noon - age * 1h })
  }

  expect shortlist.slugs().keys() == ["s1", "s2", "s3"]
}
