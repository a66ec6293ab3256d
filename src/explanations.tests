import ./fake_desk { desk_after }
import ./newsroom { polling_day, quiet_day_and }

test "a pinned slot names its editor, and later says that the pin has expired" {
  var desk = polling_day()
  expect desk.send("WHY lead.2") == """
    OK essay is in lead.2
      lead.2 has it pinned by ann until 2027-01-07T12:30:00Z
    """
  expect desk.send("WHY lead.2 +30m") == """
    OK rain is in lead.2
      the pin of essay at lead.2 has expired
      lead.2 takes a story on any topic, up to 6h old
      it was the best one left, with priority 8 and an age of 2h
      better ones were already used: vote
    """
}

test "an empty slot accounts for every story" {
  var desk = polling_day()
  expect desk.send("WHY sport.1") == """
    OK sport.1 is empty
      sport.1 takes a story with a picture on football or tennis
      1 story: embargoed
      3 stories: no_picture
      2 stories: wrong_topic
    """
  desk.run(["AMEND vote topics=tennis"])
  expect desk.send("WHY sport.1").ends_with("1 story: wrong_topic\n  1 story: already used")
}

test "a story that's off the page is told why, section by section" {
  var desk = polling_day()
  expect desk.send("WHY cat") == """
    OK cat isn't on the page
      lead: the slots that it could fill went to essay, rain
      sport: it has no picture
    """
  expect desk.send("WHY quake") == """
    OK quake isn't on the page
      lead: it is too old for the section
      sport: it has none of the section's topics
    """
  expect desk.send("WHY scoop").ends_with("it isn't released until 2027-01-07T13:00:00Z")
}

test "only the first five rivals are named" {
  var desk = desk_after(["DRAFT", "SECTION lead slots={"text,".repeat(7)}text", "PUBLISH"])
  for number in 1..=8 { desk.run(["FILE s{number} : Story"]) }

  expect desk.send("WHY s6").ends_with("already used: s1, s2, s3, s4, s5")
  expect desk.send("WHY s8").ends_with("already used: s1, s2, s3, s4, s5 and 2 more")
}

test "each step of a cascade is explained" {
  var desk = polling_day()
  desk.run(["BREAKING quake"])
  expect desk.send("WHY quake")
    == "OK quake is in lead.1\n  ann made it breaking news at 2027-01-07T12:00:00Z"
  expect desk.send("WHY lead.3") == """
    OK essay is in lead.3
      lead.2 has it pinned by ann until 2027-01-07T12:30:00Z
      breaking news pushed it out of lead.2, which went to vote
    """
  expect desk.send("WHY rain") == """
    OK rain isn't on the page
      lead.3 takes a story on any topic, up to 6h old
      it was the best one left, with priority 8 and an age of 1h30m
      better ones were already used: vote
      breaking news pushed it out of lead.3, which went to essay
      no slot further down could take it
    """

  desk.run(["BREAKING cat"])
  expect desk.send("WHY cat").starts_with("OK cat is in the banner\n  ann made it breaking news")
}

test "WHY finds a story in the banner, but the banner isn't a slot to ask about" {
  var desk = quiet_day_and(["BREAKING flood"])
  expect desk.send("WHY flood").starts_with("OK flood is in the banner\n")
  expect desk.send("WHY banner") == "ERR missing there's no story called banner"
}

test "a story that was pushed off the page isn't counted as used" {
  var desk = desk_after([
    "FILE essay priority=9 : Long read",
    "FILE quake priority=8 picture=yes : Earthquake",
    "FILE photo picture=yes : Photo",
    "DRAFT",
    "SECTION lead slots=text,picture,text",
    "PUBLISH",
  ])
  expect desk.slugs("PAGE") == "essay quake photo"
  expect desk.slugs("BREAKING quake") == "quake - essay"
  expect desk.send("WHY lead.2") == """
    OK lead.2 is empty
      lead.2 takes a story with a picture on any topic
      1 story: no_picture
      1 story: pushed off the page
      1 story: already used
    """

  desk.run(["FILE cat priority=1 picture=yes : Cat stuck"])
  expect desk.send("WHY lead.2") == """
    OK cat is in lead.2
      lead.2 takes a story with a picture on any topic
      it was the best one left, with priority 1 and an age of 0s
      better ones were already used: quake
      a better one was pushed off the page: photo
    """
}

test "WHY can be asked of a draft" {
  var desk = polling_day()
  desk.run(["DRAFT", "PIN lead.3 cat"])
  expect desk.send("WHY cat in=draft") == "OK cat is in lead.3\n  lead.3 has it pinned by ann"
  expect desk.send("WHY cat").starts_with("OK cat isn't on the page")
  expect desk.send("WHY lead.4") == "ERR missing there's no slot lead.4"
  expect desk.send("WHY dog") == "ERR missing there's no story called dog"
}
