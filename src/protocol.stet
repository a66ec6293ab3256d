// Parses a line into a request.
import ./arguments {
  Arguments, parse_address, parse_age, parse_freshness, parse_name, parse_number, parse_slot_kinds,
  parse_priority, parse_time, parse_topics, parse_yes_or_no,
}
import ./clock { tick }
import ./layouts { Address, Settings }
import ./names { Headline, Name }
import ./replies { refusal, Refusal }
import ./stories { Details }

pub table Verb | usage: Str {
  file         | "FILE slug [topics=a,b] [picture=yes|no] [priority=1-9] [release=TIME] : headline"
  amend        | "AMEND slug [topics=a,b] [picture=yes|no] [priority=1-9] [release=TIME] [: headline]"
  withdraw     | "WITHDRAW slug"
  stories      | "STORIES [after=slug]"
  purge        | "PURGE AGE"
  draft        | "DRAFT"
  section      | "SECTION name [slots=picture,text,...] [topics=a,b] [fresh=AGE|any] [position=n]"
  drop         | "DROP section"
  pin          | "PIN section.n slug [until=TIME]"
  unpin        | "UNPIN section.n"
  layout       | "LAYOUT [in=draft]"
  changes      | "CHANGES [in=live]"
  merge        | "MERGE [under=edition]"
  preview      | "PREVIEW [TIME]"
  publish      | "PUBLISH [over=edition]"
  discard      | "DISCARD"
  breaking     | "BREAKING slug"
  lift         | "LIFT [to=section.n [until=TIME]]"
  page         | "PAGE [TIME]"
  why          | "WHY section.n|slug [TIME] [in=draft]"
  help         | "HELP"
  quit         | "QUIT"
}

// A query only reads, a command is saved as one change, and a purge may take several.
pub type Request = query(Query) | command(Command) | purge(age: Duration) | quit

// Which layout a query is about: the published one, or the editor's own draft.
pub type Source = live | draft

pub type Query =
  | help
  | stories(after: Name?)
  | layout(Source)
  | changes(Source)
  | page(source: Source, at: Moment)
  | why(subject: Subject, source: Source, at: Moment)

pub type Subject = slot(Address) | story(Name)

pub type Command =
  | file(slug: Name, headline: Headline, details: Details)
  | amend(slug: Name, headline: Headline?, details: Details)
  | withdraw(slug: Name)
  | open_draft
  | edit_draft(DraftEdit)
  | merge(under: Int?)
  | publish(over: Int?)
  | discard_draft
  | start_breaking(slug: Name)
  | lift_breaking
  | lift_and_pin(address: Address, until: Moment?)

pub type DraftEdit =
  | set_section(name: Name, settings: Settings)
  | drop_section(name: Name)
  | pin(address: Address, slug: Name, until: Moment?)
  | unpin(address: Address)

// Returns the token of a line that reads `LOGIN token`.
pub fn parse_login(line: [u8]) -> Text? {
  [verb, token] = (try line.utf8()).words_n(2) else return none
  if verb.equals_no_case_ascii("login") { token } else { none }
}

// `now` is what a time such as +2h counts from.
pub fn parse(line: [u8], now: Moment) -> Request {
  text = line.utf8() else fail refusal(:usage, "a line has to be UTF-8")
  word = text.words().first() else ""
  verb = Verb.from_name(word.lower_ascii())
    else fail refusal(:unknown, "there's no such command, and HELP lists them")
  var given = arguments.split(text.trim_start()[word.size..])
  request = parse_arguments(verb, edit given, now)
  if given.has_leftovers() { fail misuse(verb) }
  request
}

fn misuse(verb: Verb) -> Refusal { refusal(:usage, verb.usage) }

fn parse_arguments(verb: Verb, edit given: Arguments, now: Moment) -> Request {
  words = copy given.words
  match (verb, words[..]) {
    (:file, [slug]) => {
      headline = given.take_headline() else fail misuse(verb)
      :command(:file(parse_name(slug), headline, parse_details(edit given, now)))
    }
    (:amend, [slug]) => {
      headline = given.take_headline()
      details = parse_details(edit given, now)
      if headline is none and details == Details {} { fail misuse(verb) }
      :command(:amend(parse_name(slug), headline, details))
    }
    (:withdraw, [slug]) => :command(:withdraw(parse_name(slug)))
    (:stories, []) => :query(:stories(given.option("after", parse_name)))
    (:purge, [age]) => :purge(parse_age(age))
    (:draft, []) => :command(:open_draft)
    (:section, [name]) =>
      :command(:edit_draft(:set_section(parse_name(name), parse_settings(edit given))))
    (:drop, [name]) => :command(:edit_draft(:drop_section(parse_name(name))))
    (:pin, [address, slug]) => {
      until = given.option("until", word => parse_time(word, now))
      :command(:edit_draft(:pin(parse_address(address), parse_name(slug), until)))
    }
    (:unpin, [address]) => :command(:edit_draft(:unpin(parse_address(address))))
    (:layout, []) => :query(:layout(parse_source(edit given)))
    (:changes, []) => :query(:changes(parse_source(edit given, usual: :draft)))
    (:merge, []) => :command(:merge(given.option("under", parse_number)))
    (:preview, [] | [_]) => :query(:page(:draft, parse_page_time(words.first(), now)))
    (:publish, []) => :command(:publish(given.option("over", parse_number)))
    (:discard, []) => :command(:discard_draft)
    (:breaking, [slug]) => :command(:start_breaking(parse_name(slug)))
    (:lift, []) => {
      // Without `to`, any `until` is left over, and so is refused.
      address = given.option("to", parse_address) else return :command(:lift_breaking)
      :command(:lift_and_pin(address, given.option("until", word => parse_time(word, now))))
    }
    (:page, [] | [_]) => :query(:page(:live, parse_page_time(words.first(), now)))
    (:why, [word] | [word, _]) => {
      subject: Subject = if word.has('.') {
        :slot(parse_address(word))
      } else {
        :story(parse_name(word))
      }

      :query(:why(subject, parse_source(edit given), parse_page_time(words.get(1), now)))
    }
    (:help, []) => :query(:help)
    (:quit, []) => :quit
    else => fail misuse(verb)
  }
}

fn parse_details(edit given: Arguments, now: Moment) -> Details {
  Details {
    release: given.option("release", word => parse_time(word, now)),
    topics: given.option("topics", parse_topics),
    priority: given.option("priority", parse_priority),
    has_picture: given.option("picture", parse_yes_or_no),
  }
}

fn parse_settings(edit given: Arguments) -> Settings {
  Settings {
    kinds: given.option("slots", parse_slot_kinds),
    topics: given.option("topics", parse_topics),
    freshness: given.option("fresh", parse_freshness),
    position: given.option("position", parse_number),
  }
}

fn parse_source(edit given: Arguments, usual: Source = :live) -> Source {
  given.option(
    "in",
    word => Source.from_name(word) else fail refusal(:usage, "say in=live or in=draft"),
  ) else usual
}

// Returns what the desk's clock will read at the given time.
fn parse_page_time(word: Str?, now: Moment) -> Moment {
  at = parse_time(word else "now", now).round_down(tick)
  if at < now {
    fail refusal(:past, "the desk keeps no record of earlier pages")
  }

  at
}
