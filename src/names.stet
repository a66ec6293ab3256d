// The text that editors give things. Each type is checked once, where it's read.

pub const max_topics = 8

// Names a story, a section or a topic. A story's name is its slug.
pub type Name = Text where is_name(it)
pub type Topics = List<Name> where it.size <= max_topics

// Other editors' terminals print a headline, so it can't have control characters.
pub type Headline = Text where is_headline(it)

fn is_name(text: Str) -> Bool {
  1 <= text.size <= 40 and text.bytes.all(byte => byte is 'a'..='z' | '0'..='9' | '-')
}

fn is_headline(text: Str) -> Bool {
  1 <= text.char_count() <= 200 and not text.char_list().any(char => char.is_unsafe_to_print())
}
