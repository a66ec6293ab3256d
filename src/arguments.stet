// Takes a command's arguments apart, and parses each kind of value.
import time
import unicode
import ./layouts { Address, Freshness, SlotKind, SlotKinds }
import ./names { Headline, Name, Topics }
import ./replies { refusal }
import ./stories { Priority }

const last_moment = Moment.from_seconds(253_402_300_799)  // RFC 3339 ends with the year 9999.

// A command is followed by plain words and `key=value` options, and perhaps by ` : ` and free text.
pub type Arguments {
  pub readonly words: List<Text> = [],
  options: Map<Text, Text> = Map(),
  free_text: Text? = none,
}

pub fn split(line: Str) -> Arguments {
  (head, free_text) = line.cut_text(" : ")
  var arguments = Arguments { free_text }
  for word in head.words() {
    match word.cut('=') {
      (key, some(value)) => {
        if arguments.options.has(key) { fail refusal(:usage, "an option is given twice") }
        arguments.options[key] = value
      }
      (_, none) => arguments.words.push(word)
    }
  }

  arguments
}

// Removes an option and parses it. Returns none if it wasn't given.
pub fn Arguments.option<T: Owned, E>(edit self, key: Str, parse: fn(Str) -> T fails E) -> T? {
  value = try @options.swap_remove(key)
  parse(value)
}

pub fn Arguments.take_headline(edit self) -> Headline? {
  text = try @free_text.take()
  Headline.of(unicode.trim(text))
    else fail refusal(:usage, "a headline is 1 to 200 characters, with no control characters")
}

// Returns true if there's an option or free text that the command didn't ask for.
pub fn Arguments.has_leftovers(self) -> Bool { not @options.is_empty() or @free_text is not none }

pub fn parse_name(word: Str) -> Name {
  Name.of(word) else fail refusal(:usage, "a name is 1 to 40 of a-z, 0-9 and -")
}

pub fn parse_topics(word: Str) -> Topics {
  var topics = List<Name>()
  if word != "" {
    for topic in word.split(',') { topics.push_unique(parse_name(topic)) }
  }

  Topics.of(topics) else fail refusal(:usage, "there can be at most {names.max_topics} topics")
}

pub fn parse_priority(word: Str) -> Priority {
  if word.parse_digits(10) is some(number) and Priority.of(number) is some(priority) {
    return priority
  }

  fail refusal(:usage, "a priority is 1 to 9")
}

pub fn parse_yes_or_no(word: Str) -> Bool {
  match word {
    "yes" => true
    "no" => false
    else => fail refusal(:usage, "say yes or no")
  }
}

pub fn parse_number(word: Str) -> Int {
  word.parse_digits(10) else fail refusal(:usage, "that isn't a whole number")
}

pub fn parse_address(word: Str) -> Address {
  (section, some(number)) = word.cut('.') else fail refusal(:usage, "a slot is like lead.1")
  Address { section: parse_name(section), number: parse_number(number) }
}

pub fn parse_slot_kinds(word: Str) -> SlotKinds {
  var kinds = List<SlotKind>()
  for name in word.split(',') {
    kinds.push(SlotKind.from_name(name) else fail refusal(:usage, "a slot is text or picture"))
  }

  SlotKinds.of(kinds) else fail refusal(:usage, "a section has 1 to {layouts.max_slots} slots")
}

pub fn parse_freshness(word: Str) -> Freshness {
  if word == "any" { :any_age } else { :up_to(parse_age(word)) }
}

pub fn parse_age(word: Str) -> Duration {
  if time.parse_duration(word) is some(age) and age > 0s { return age }
  fail refusal(:usage, "an age is like 90m, 6h or 2d")
}

pub fn parse_time(word: Str, now: Moment) -> Moment {
  if read_time(word, now) is some(moment) and Moment.epoch() <= moment <= last_moment {
    return moment
  }

  fail refusal(:usage, "a time is like now, +90m, -2h or 2027-01-07T18:00:00Z, from 1970 to 9999")
}

fn read_time(word: Str, now: Moment) -> Moment? {
  if word == "now" { return now }
  if word.starts_with("+") or word.starts_with("-") { return now + try time.parse_duration(word) }
  time.parse(word)
}
