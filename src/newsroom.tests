// The desks on which CHANGES, MERGE and LIFT to= are tried.
import ./fake_desk { Desk, desk_after }

pub const first_edition: List<Text> = [
  "FILE budget picture=yes : Budget",
  "FILE honours picture=yes : Honours",
  "FILE cup picture=yes : Cup",
  "FILE essay : Essay",
  "FILE rain : Rain",
  "DRAFT",
  "SECTION top slots=picture,text,text",
  "SECTION sport slots=picture,text",
  "SECTION arts slots=text",
  "PIN top.1 budget",
  "PUBLISH",
]

// Ann and Bob each edit a draft of edition 1, and Bob publishes his. Ann has the desk.
pub fn after_edits(ann: [Str], bob: [Str]) -> Desk {
  var desk = Desk {}
  for line in first_edition { desk.run([line]) }

  desk.run(["DRAFT"])
  desk.run(ann)
  desk.editor = "bob"
  desk.run(["DRAFT"])
  desk.run(bob)
  desk.run(["PUBLISH"])
  desk.editor = "ann"
  desk
}

// The page is budget (pinned), rain, essay, cup.
pub const quiet_day: List<Text> = [
  "FILE budget topics=news picture=yes : Budget",
  "FILE rain topics=news priority=6 : Rain",
  "FILE essay topics=news priority=4 : Essay",
  "FILE cup topics=sport picture=yes : Cup",
  "FILE quake picture=yes : Quake",
  "FILE flood : Flood",
  "DRAFT",
  "SECTION top slots=picture,text,text topics=news",
  "SECTION sport slots=picture topics=sport",
  "PIN top.1 budget",
  "PUBLISH",
]

// Ann has published edition 1, and then sent these lines.
pub fn quiet_day_and(lines: [Str]) -> Desk {
  var desk = Desk {}
  for line in quiet_day { desk.run([line]) }

  desk.run(lines)
  desk
}
