// A story, as far as the front page is concerned.
import ./names { Headline, Name, Topics }

pub type Priority = Int where 1 <= it <= 9  // 9 is the most important.

pub data Story {
  slug: Name,
  headline: Headline,
  release: Moment,
  topics: Topics = [],
  priority: Priority = 5,
  has_picture: Bool = false,
  is_withdrawn: Bool = false,
}

pub type Status = embargoed | released | withdrawn

pub fn Story.status(self, at: Moment) -> Status {
  if @is_withdrawn { :withdrawn } else if at < @release { :embargoed } else { :released }
}

// A key that sorts the best story first: the most important, then the newest, then by slug.
pub fn Story.rank(self) -> (Int, Int, Str) { (-@priority, -@release.micros(), @slug[..]) }

// What an editor says about a story. A field that's none is left as it is.
pub data Details {
  release: Moment? = none,
  topics: Topics? = none,
  priority: Priority? = none,
  has_picture: Bool? = none,
}

pub fn Story.apply(edit self, details: Details) {
  if details.release is some(release) { @release = release }
  if details.topics is some(topics) { @topics = topics }
  if details.priority is some(priority) { @priority = priority }
  if details.has_picture is some(has_picture) { @has_picture = has_picture }
}
