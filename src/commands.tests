import ./fake_desk { Desk, desk_after }

// ## Stories

test "a filed story is listed with its details" {
  var desk = Desk {}
  expect desk.send(
    "FILE vote topics=uk,politics picture=yes priority=8 release=+90m : Vote : it's a=b"
  ) == "OK filed vote for release at 2027-01-07T13:30:00Z"
  expect desk.send("file cafe : Café opens") == "OK filed cafe for release at 2027-01-07T12:00:00Z"
  expect desk.send("FILE cafe : Again") == "ERR exists there's already a story called cafe"
  expect desk.send("STORIES") == """
    OK 2 of 2 stories
      cafe  released   2027-01-07T12:00:00Z  priority=5  picture=no   topics=             Café opens
      vote  embargoed  2027-01-07T13:30:00Z  priority=8  picture=yes  topics=uk,politics  Vote : it's a=b
    """
}

test "a headline may have a joiner, but not a direction mark" {
  var desk = Desk {}
  expect desk.send("FILE mark : a\u{200f}b").starts_with("ERR usage ")
  expect desk.send("FILE joiner : a\u{200d}b").starts_with("OK filed joiner ")
}

test "stories are listed a hundred at a time" {
  var desk = desk_after([])
  for number in 100..300 { desk.run(["FILE s{number} : Story"]) }

  first = desk.send("STORIES").lines().map(line => copy line)
  expect first.size == 101
  expect first[0] == "OK 100 of 200 stories, and STORIES after=s199 lists more"
  expect desk.send("STORIES after=s199").starts_with("OK 100 of 200 stories\n  s200 ")
}

test "an amendment changes only what it names" {
  var desk = desk_after(["FILE vote topics=uk priority=8 release=+1h : Polls close"])
  expect desk.send("AMEND vote picture=yes release=now")
    == "OK amended vote, whose release is at 2027-01-07T12:00:00Z"
  desk.run(["AMEND vote : Count begins"])
  expect desk.send("STORIES").lines()[1]
    == "  vote  released  2027-01-07T12:00:00Z  priority=8  picture=yes  topics=uk  Count begins"
  expect desk.send("AMEND vote").starts_with("ERR usage")
  expect desk.send("AMEND poll priority=1") == "ERR missing there's no story called poll"
}

test "a withdrawal is final, and safe to repeat" {
  var desk = desk_after(["FILE vote : Polls close"])
  for _ in 0..2 { expect desk.send("WITHDRAW vote") == "OK withdrew vote" }

  expect desk.send("STORIES").contains("vote  withdrawn")
  expect desk.send("AMEND vote priority=1") == "ERR withdrawn vote has been withdrawn"
  expect desk.send("FILE vote : Polls close").starts_with("ERR exists")
}

// ## Drafts

test "sections are added, changed, moved and dropped" {
  var desk = desk_after([
    "DRAFT",
    "SECTION sport slots=text topics=football,tennis fresh=90m",
    "SECTION arts slots=text",
    "SECTION lead slots=picture,text fresh=6h position=1",
    "SECTION sport slots=picture,picture",
  ])
  expect desk.send("LAYOUT in=draft") == """
    OK layout of your draft
      lead   slots=picture,text     topics=                 fresh=6h
      sport  slots=picture,picture  topics=football,tennis  fresh=1h30m
      arts   slots=text             topics=                 fresh=any
    """

  desk.run(["DROP arts", "SECTION sport topics= fresh=any", "SECTION lead position=2"])
  expect desk.send("DRAFT") == """
    OK resumed your draft of edition 0
      sport  slots=picture,picture  topics=  fresh=any
      lead   slots=picture,text     topics=  fresh=6h
    """
}

test "a section that can't be set or dropped is refused" {
  var desk = desk_after(["DRAFT", "SECTION lead slots=text"])
  expect desk.send("SECTION arts topics=film") == "ERR usage a new section needs slots="
  expect desk.send("SECTION lead position=2") == "ERR usage the position has to be 1 to 1"
  expect desk.send("SECTION arts slots=text position=0").starts_with("ERR usage")
  expect desk.send("DROP arts") == "ERR missing there's no section called arts"

  for number in 2..=30 { desk.run(["SECTION s{number} slots=text"]) }

  expect desk.send("SECTION arts slots=text").starts_with("ERR full")
  desk.run(["SECTION lead slots=picture"])
}

test "a draft belongs to one editor, and isn't live" {
  var desk = desk_after(["DRAFT", "SECTION lead slots=text"])
  expect desk.send("LAYOUT") == "OK layout of edition 0"

  for line in ["DROP lead", "LAYOUT in=draft", "CHANGES", "MERGE", "DISCARD"] {
    expect desk.send_as("bob", line) == "ERR no_draft open a draft first, with DRAFT"
  }

  expect desk.send("DISCARD") == "OK discarded your draft of edition 0"
  expect desk.send("DRAFT") == "OK opened a draft of edition 0"
}

test "an older draft replaces an edition only if the editor names it" {
  var desk = desk_after(["DRAFT", "SECTION lead slots=text"])
  desk.run_as("bob", ["DRAFT", "SECTION sport slots=text"])
  expect desk.send_as("bob", "PUBLISH") == "OK published edition 1"
  expect desk.send_as("bob", "PUBLISH").starts_with("ERR no_draft")

  for line in ["PUBLISH", "PUBLISH over=0", "PUBLISH over=2"] {
    expect desk.send(line)
      == "ERR stale edition 1 by bob is live, so MERGE or DISCARD your draft, or replace that edition with PUBLISH over=1"
  }

  expect desk.send("LAYOUT").starts_with("OK layout of edition 1 by bob\n  sport")
  expect desk.send("PUBLISH over=1") == "OK published edition 2"
  expect desk.send("LAYOUT").starts_with("OK layout of edition 2 by ann\n  lead")
}

// ## Pins

fn desk_for_pins() -> Desk {
  desk_after([
    "FILE a : A",
    "FILE b picture=yes : B",
    "FILE later release=+2h : Later",
    "DRAFT",
    "SECTION lead slots=picture,text,text",
  ])
}

test "a story has one pin, and a slot has one" {
  var desk = desk_for_pins()
  desk.run(["PIN lead.1 b", "PIN lead.2 a", "PIN lead.3 later"])
  expect desk.send("PIN lead.2 b until=+1h") == "OK pinned b at lead.2, in place of a"
  expect desk.send("UNPIN lead.3") == "OK unpinned later from lead.3"
  expect desk.send("LAYOUT in=draft") == """
    OK layout of your draft
      lead  slots=picture,text,text  topics=  fresh=any
      lead.2 has b pinned by ann until 2027-01-07T13:00:00Z
    """
}

test "a pin that would never be seen is refused" {
  var desk = desk_for_pins()
  desk.run(["WITHDRAW b"])
  for (line, reply) in [
    ("PIN lead.1 a", "no_picture lead.1 needs a picture, and a has none"),
    ("PIN lead.2 b", "withdrawn b has been withdrawn"),
    ("PIN lead.2 c", "missing there's no story called c"),
    ("PIN lead.0 a", "missing there's no slot lead.0"),
    ("PIN lead.4 a", "missing there's no slot lead.4"),
    ("PIN lead a", "usage a slot is like lead.1"),
    ("PIN lead.2 a until=now", "past that pin would already have expired"),
    ("PIN lead.2 later until=+2h", "embargoed that pin would expire before later is released"),
    ("UNPIN lead.2", "missing nothing is pinned at lead.2"),
  ] {
    expect desk.send(line) == "ERR {reply}"
  }
}

test "a pin is refused if it would end on the second that its story is released" {
  var desk = desk_for_pins()
  desk.run(["AMEND later release=2027-01-07T12:59:59.990Z"])
  expect desk.send("PIN lead.2 later until=2027-01-07T13:00:00Z")
    == "ERR embargoed that pin would expire before later is released"
}

test "a section can't lose a slot that has a pin" {
  var desk = desk_for_pins()
  desk.run(["PIN lead.2 a", "SECTION lead slots=text,text"])
  for line in ["SECTION lead slots=text", "DROP lead"] {
    expect desk.send(line) == "ERR pinned a is pinned at lead.2, so UNPIN it first"
  }
}

test "a new draft leaves out pins that have expired or been withdrawn" {
  var desk = desk_for_pins()
  desk.run(["PIN lead.1 b", "PIN lead.2 a until=+1h", "PIN lead.3 later", "PUBLISH", "WITHDRAW b"])
  desk.now += 1h
  expect desk.send("DRAFT").lines()[2..] == ["  lead.3 has later pinned by ann"]
}
