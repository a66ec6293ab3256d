// Parses a line into a request.
import ./arguments {
  Arguments, parse_name, parse_priority, parse_time, parse_topics, parse_yes_or_no,
}
import ./names { Headline, Name }
import ./replies { refusal, Refusal }
import ./stories { Details }

pub table Verb | usage: Str {
  file         | "FILE slug [topics=a,b] [picture=yes|no] [priority=1-9] [release=TIME] : headline"
  amend        | "AMEND slug [topics=a,b] [picture=yes|no] [priority=1-9] [release=TIME] [: headline]"
  withdraw     | "WITHDRAW slug"
  stories      | "STORIES [after=slug]"
  help         | "HELP"
  quit         | "QUIT"
}

pub type Request = query(Query) | command(Command) | quit

// A query only reads, and a command is saved.
pub type Query = help | stories(after: Name?)

pub type Command =
  | file(slug: Name, headline: Headline, details: Details)
  | amend(slug: Name, headline: Headline?, details: Details)
  | withdraw(slug: Name)

// Returns the token of a line that reads `LOGIN token`.
pub fn parse_login(line: [u8]) -> Text? {
  [verb, token] = (try line.utf8()).words_n(2) else return none
  if verb.equals_no_case_ascii("login") { token } else { none }
}

// `now` is what a time such as +2h counts from.
pub fn parse(line: [u8], now: Moment) -> Request {
  text = line.utf8() else fail refusal(:usage, "a line has to be UTF-8")
  word = text.words().first() else ""
  verb = Verb.from_name(word.lower_ascii())
    else fail refusal(:unknown, "there's no such command, and HELP lists them")
  var given = arguments.split(text.trim_start()[word.size..])
  request = parse_arguments(verb, edit given, now)
  if given.has_leftovers() { fail misuse(verb) }
  request
}

fn misuse(verb: Verb) -> Refusal { refusal(:usage, verb.usage) }

fn parse_arguments(verb: Verb, edit given: Arguments, now: Moment) -> Request {
  words = copy given.words
  match (verb, words[..]) {
    (:file, [slug]) => {
      headline = given.take_headline() else fail misuse(verb)
      :command(:file(parse_name(slug), headline, parse_details(edit given, now)))
    }
    (:amend, [slug]) => {
      headline = given.take_headline()
      details = parse_details(edit given, now)
      if headline is none and details == Details {} { fail misuse(verb) }
      :command(:amend(parse_name(slug), headline, details))
    }
    (:withdraw, [slug]) => :command(:withdraw(parse_name(slug)))
    (:stories, []) => :query(:stories(given.option("after", parse_name)))
    (:help, []) => :query(:help)
    (:quit, []) => :quit
    else => fail misuse(verb)
  }
}

fn parse_details(edit given: Arguments, now: Moment) -> Details {
  Details {
    release: given.option("release", word => parse_time(word, now)),
    topics: given.option("topics", parse_topics),
    priority: given.option("priority", parse_priority),
    has_picture: given.option("picture", parse_yes_or_no),
  }
}
