// PURGE, which forgets withdrawn and old stories. Unlike a command, it may take several changes to
// the store, since the disk has to be checked between the parts of a large one.
import error
import ./clock { desk_time }
import ./disk
import ./front_page
import ./memory
import ./names { Name }
import ./pin_history
import ./replies { Reply }
import ./saving { purge_needs }
import ./state { State }

// Why a part removed no more stories.
pub type Stop = none_left | limit_reached | check_due

pub data Part { count: Int, stop: Stop, is_check_due: Bool }

pub fn run(age: Duration) -> Reply {
  limit = memory.purge_limit()
  var part = save_part(age, limit)
  var count = part.count

  // Saving a further part checks the disk first. That's done even if no stories are left, so that
  // the next purge can start with the check behind it.
  while part.is_check_due {
    part = save_part(age, limit - count) catch error.Error(failure) {
      if failure.had_no_effect() { break }
      fail failure
    }

    count += part.count
  }

  reply(count, part.stop)
}

fn save_part(age: Duration, limit: Int) -> Part {
  saving.save(purge_needs, state => remove_part(edit state, age, limit, desk_time()))
}

// A purge only ends at a check of the disk if that has failed.
pub fn reply(count: Int, stop: Stop) -> Reply {
  purged = "purged {count.with_noun("story", "stories")}"
  summary = match stop {
    :none_left => purged
    :limit_reached => "{purged}, and memory is short, so PURGE again for more"
    :check_due => "{purged}, and the disk is full, so PURGE again once it has room"
  }

  Reply { summary }
}

// Removes up to `limit` stories, apart from any that are protected or on the live page.
pub fn remove_part(edit state: State, age: Duration, limit: Int, now: Moment) -> Part {
  // **It only removes withdrawn or old stories, and none that's pinned or breaking.**
  claim every slug: Name {
    state.stories.row(slug) == (old state).stories.row(slug)
      or (was_purged(old state, state, slug, age, now) and not state.is_chosen(slug))
  }

  // **It leaves the live edition, every draft and any breaking news as they were.**
  claim identical(state.live, old state.live) and state.breaking == old state.breaking
  claim every owner: Text {
    identical(state.drafts.row(owner), (old state).drafts.row(owner))
  }

  claim if (old state).is_valid() { state.is_valid() }

  var needed = state.protected_slugs()
  needed.add_all(front_page.from_shortlist(state, state.live.layout, now).used)

  // The stories are read one at a time, since there may be no room for a copy of them all.
  earlier = copy state.stories
  var count = 0, stop = Stop.none_left
  for row in earlier.all() {
    (slug, story) = (row.key(), row.value())
    if (story.is_withdrawn or now - story.release > age) and not needed.has(slug) {
      if count == limit or disk.is_check_due(state) {
        stop = if count == limit { :limit_reached } else { :check_due }
        break
      }

      state.stories.remove(slug)
      pin_history.forget(edit state.run_outs, slug)
      disk.count_purged_story(edit state)
      count += 1
    }
  }

  Part { count, stop, is_check_due: disk.is_check_due(state) }
}

// The story is gone, and it was either withdrawn or older than `age`.
spec fn was_purged(before: State, after: State, slug: Name, age: Duration, now: Moment) -> Bool {
  story = before.stories.row(slug) else return false
  after.stories.row(slug) is none
    and (story.is_withdrawn or story.release.micros() + age.micros() < now.micros())
}
