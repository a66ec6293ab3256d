// What CHANGES and MERGE make of a pin that was taken off, ran out or was made by a lift.
import ./fake_desk { Desk }
import ./newsroom { quiet_day_and }

// Edition 2 pins flood for three seconds, and Ann and Bob each have a draft of it.
fn flood_pinned() -> Desk {
  var desk = quiet_day_and(["DRAFT", "PIN top.2 flood until=+3s", "PUBLISH", "DRAFT"])
  desk.run_as("bob", ["DRAFT"])
  desk
}

const extended = "top.2 flood until=2027-01-07T13:00:00Z"
const extended_by_bob = "top.2 has flood pinned by bob until 2027-01-07T13:00:00Z"

// ## Pins that were taken off

test "a published unpin still clashes with a longer pin after the old one's time is up" {
  var desk = flood_pinned()
  desk.run(["PIN {extended}"])
  desk.run_as("bob", ["UNPIN top.2", "PUBLISH"])
  desk.now += 4s
  expect desk.listed("CHANGES in=live") == ["unpin flood"]
  expect desk.listed("MERGE", "ERR clash ") == ["pin {extended}"]
  expect desk.listed("MERGE under=3") == ["dropped: pin {extended}"]
  expect desk.slugs("PREVIEW") == "budget rain essay cup"
}

test "a draft's unpin still clashes with a longer pin after the old one's time is up" {
  var desk = flood_pinned()
  desk.run(["UNPIN top.2"])
  desk.run_as("bob", ["PIN {extended}", "PUBLISH"])
  desk.now += 4s
  expect desk.listed("CHANGES") == ["unpin flood"]
  expect desk.listed("MERGE", "ERR clash ") == ["unpin flood"]
  expect desk.listed("MERGE under=3") == ["dropped: unpin flood"]
  expect desk.listed("LAYOUT in=draft").last() == extended_by_bob
  expect desk.listed("CHANGES") == []
}

test "taking a pin off is no change once its story is withdrawn" {
  var desk = flood_pinned()
  desk.run(["UNPIN top.2"])
  desk.run_as("bob", ["UNPIN top.2", "PUBLISH", "WITHDRAW flood"])
  desk.now += each(0s, 4s)
  expect desk.listed("CHANGES") == [] and desk.listed("CHANGES in=live") == []
}

test "a purge keeps a story that a draft has taken off, and then forgets it wholly" {
  var desk = flood_pinned()
  desk.run(["UNPIN top.2"])
  desk.now += 2h
  desk.run_as("bob", ["MERGE", "PUBLISH"])
  desk.run(["MERGE"])
  expect desk.send("PURGE 1h") == "OK purged 1 story"
  expect desk.listed("CHANGES") == ["unpin flood"]

  desk.run(["DISCARD"])
  expect desk.send("PURGE 1h") == "OK purged 1 story"
  expect desk.state.run_outs.size() == 0
}

// ## Pins that ran out

test "a live pin that ran out doesn't clash with a longer one" {
  var desk = flood_pinned()
  desk.run(["PIN {extended}"])
  desk.run_as("bob", ["SECTION sport fresh=6h", "PUBLISH"])
  desk.now += 4s
  expect desk.listed("CHANGES in=live") == ["set sport fresh=6h"]
  desk.run(["MERGE"])
  expect desk.listed("CHANGES") == ["pin {extended}"]
}

test "a draft that's opened after a pin ran out hasn't taken it off" {
  var desk = flood_pinned()
  desk.run_as("bob", ["PIN {extended}"])
  desk.now += 4s
  desk.run(["DISCARD", "DRAFT"])
  desk.run_as("bob", ["PUBLISH"])
  expect desk.listed("CHANGES") == []
  desk.run(["MERGE"])
  expect desk.listed("LAYOUT in=draft").last() == extended_by_bob
}

// ## Any wait, and whatever happens during it

// None of these is about flood.
type Interlude = nothing | wait | other_edition | own_edit | merge_by_ann | merge_by_bob | purge

// An editor who no longer has a draft does nothing.
fn Desk.play(edit self, interlude: Interlude) {
  (editor, lines): (Text, List<Str>) = match interlude {
    :nothing => return
    :wait => {
      @now += 1s
      return
    }
    :other_edition => return @run_as("cy", ["DRAFT", "SECTION arts slots=text", "PUBLISH"])
    :purge => return @run(["PURGE 1d"])
    :own_edit => ("ann", ["PIN sport.1 cup"])
    :merge_by_ann => ("ann", ["MERGE"])
    :merge_by_bob => ("bob", ["MERGE"])
  }

  if @state.drafts.has(editor) { @run_as(editor, lines) }
}

fn Desk.about_flood(edit self, line: Str, status: Str = "OK ") -> List<Text> {
  @listed(line, status).filter(row => row.contains("flood"))
}

table Removal | line: Str {
  unpin       | "UNPIN top.2"
  replace     | "PIN top.2 rain"
  shorten     | "PIN top.2 flood until=+1s"
}

table Extension | pin: Str {
  longer        | "top.2 flood until=2028-01-01T00:00:00Z"
  moved         | "top.3 flood until=2028-01-01T00:00:00Z"
  for_good      | "top.2 flood"
}

test "taking off a running pin is listed and clashes, however long either editor waits" (
  removal: Removal,
  extension: Extension,
  is_removal_published: Bool,
  before_publishing: [Interlude; 8],
  after_publishing: [Interlude; 8],
) {
  (remover, extender) = if is_removal_published { ("bob", "ann") } else { ("ann", "bob") }
  var desk = flood_pinned()
  desk.run_as(remover, [removal.line])
  desk.run_as(extender, ["PIN {extension.pin}"])
  for interlude in before_publishing { desk.play(interlude) }

  desk.run_as("bob", ["MERGE", "PUBLISH"])
  for interlude in after_publishing {
    if interlude is :merge_by_ann {
      expect desk.about_flood("MERGE", "ERR clash ").size == 1
    } else {
      desk.play(interlude)
    }
  }

  desk.now += 3s
  (mine, published) = if is_removal_published {
    ("pin {extension.pin}", "unpin flood")
  } else {
    ("unpin flood", "pin {extension.pin}")
  }

  expect desk.about_flood("CHANGES") == [mine]
  expect desk.about_flood("CHANGES in=live") == [published]
  expect desk.about_flood("MERGE", "ERR clash ") == [mine]
  expect desk.about_flood("MERGE under={desk.state.live.number}") == ["dropped: {mine}"]
  expect desk.about_flood("CHANGES") == [] and desk.about_flood("CHANGES in=live") == []
}

// Each leaves the pin to run out, and the late ones come after it has.
type Tidying = nothing | undone(Removal) | late_unpin | late_replacement | late_lift

test "a pin that ran out is no change and in nobody's way, however it left the layout" (
  tidying: Tidying,
  is_tidying_published: Bool,
  before_publishing: [Interlude; 8],
  after_publishing: [Interlude; 8],
) {
  (tidier, extender) = if is_tidying_published { ("bob", "ann") } else { ("ann", "bob") }
  pin = Extension.moved.pin
  var desk = flood_pinned()
  desk.run_as(extender, ["PIN {pin}"])
  if tidying is :late_unpin | :late_replacement | :late_lift { desk.now += 3s }
  match tidying {
    :nothing => {}
    :undone(removal) => desk.run_as(tidier, [removal.line, "PIN top.2 flood until=+3s"])
    :late_unpin => desk.run_as(tidier, ["UNPIN top.2"])
    :late_replacement => desk.run_as(tidier, ["PIN top.2 rain"])
    :late_lift => desk.run_as(tidier, ["BREAKING quake", "LIFT to=top.2"])
  }

  for interlude in before_publishing { desk.play(interlude) }

  desk.run_as("bob", ["MERGE", "PUBLISH"])
  for interlude in after_publishing { desk.play(interlude) }

  desk.now += 3s
  for line in ["CHANGES", "CHANGES in=live"] { expect not desk.listed(line).has("unpin flood") }

  desk.run(["MERGE"])
  expect desk.about_flood("LAYOUT in=draft")
    == ["top.3 has flood pinned by {extender} until 2028-01-01T00:00:00Z"]
}

// ## Pins that a lift made

// Edition 2 pins quake. Ann edits a draft of it, and then Bob lifts quake to the slot that it had.
fn renewed_by_lift(anns_edit: Str) -> Desk {
  var desk = quiet_day_and([])
  desk.run_as("bob", ["DRAFT", "PIN top.2 quake", "PUBLISH"])
  desk.run(["DRAFT", anns_edit])
  desk.run_as("bob", ["BREAKING quake", "LIFT to=top.2"])
  desk
}

test "a lift's pin clashes with an older draft, even if the story was already pinned just so" {
  var desk = renewed_by_lift("PIN top.2 rain")
  expect desk.listed("CHANGES in=live") == ["pin top.2 quake"]
  expect desk.listed("MERGE", "ERR clash ") == ["pin top.2 rain", "unpin quake"]
  expect desk.listed("MERGE under=3") == ["dropped: pin top.2 rain", "dropped: unpin quake"]
  expect desk.slugs("PREVIEW") == "budget quake rain cup"

  desk.run(["PIN top.2 rain", "MERGE", "PUBLISH"])
  expect desk.slugs("PAGE") == "budget rain essay cup"
}

test "a lift's pin is kept by an older draft that leaves it alone, or pins it again as it was" {
  var desk = renewed_by_lift(each("SECTION sport fresh=6h", "PIN top.2 quake"))
  expect not desk.send("CHANGES").contains("quake")
  desk.run(["MERGE"])
  expect desk.listed("LAYOUT in=draft").last() == "top.2 has quake pinned by bob"
}

test "a lift's pin stops being a change once it has run out" {
  var desk = quiet_day_and(["DRAFT", "PIN top.2 rain"])
  desk.run_as("bob", ["BREAKING quake", "LIFT to=top.2 until=+3s"])
  expect desk.listed("MERGE", "ERR clash ") == ["pin top.2 rain"]

  desk.now += 4s
  expect desk.listed("CHANGES in=live") == []
  desk.run(["MERGE"])
  expect desk.listed("CHANGES") == ["pin top.2 rain"]
}

table Ending | option: Str {
  in_an_hour | " until=2027-01-07T13:00:00Z"
  for_good   | ""
}

type Lifter = ann | bob

table Edit | lines: Str {
  unpin    | "UNPIN top.2"
  replace  | "PIN top.2 rain"
  move     | "PIN top.3 quake"
  shorten  | "PIN top.2 quake until=+1m"
  drop     | "UNPIN top.1;UNPIN top.2;DROP top"
  shrink   | "UNPIN top.2;SECTION top slots=picture"
  other    | "PIN sport.1 cup"
}

// Each makes another edition, in which quake's pin is still as the lift left it.
type Sequel = nothing | other_edit | same_pin | unpin_and_pin | other_lift | older_draft

fn Desk.publish_sequel(edit self, sequel: Sequel, pin: Str) {
  match sequel {
    :nothing => {}
    :other_edit => @run_as("cy", ["DRAFT", "SECTION arts slots=text", "PUBLISH"])
    :same_pin => @run_as("cy", ["DRAFT", pin, "PUBLISH"])
    :unpin_and_pin => @run_as("cy", ["DRAFT", "UNPIN top.2", pin, "PUBLISH"])
    :other_lift => @run_as("cy", ["BREAKING budget", "LIFT to=top.1"])
    :older_draft => @run_as("di", ["DRAFT", pin, "PUBLISH over={@state.live.number}"])
  }
}

test "whatever a lift pinned is listed as published, and outlasts the merge of any older draft" (
  earlier: Ending?,
  lifter: Lifter,
  lasts_for_good: Bool,
  anns_edit: Edit,
  sequels: [Sequel; 3],
) {
  var desk = quiet_day_and([])
  occupant = earlier.map(ending => "quake{ending.option}") else "essay until=+1s"
  desk.run_as("bob", ["DRAFT", "PIN top.2 {occupant}", "PUBLISH"])
  desk.run_as("di", ["DRAFT"])
  desk.run(["DRAFT"])
  desk.run(anns_edit.lines.split(';').list())
  desk.now += 1s

  ending = if lasts_for_good { Ending.for_good } else { earlier else Ending.in_an_hour }
  desk.run_as(lifter.name, ["BREAKING quake", "LIFT to=top.2{ending.option}"])
  for sequel in sequels {
    desk.publish_sequel(sequel, "PIN top.2 quake{ending.option}")
  }

  expect desk.listed("CHANGES in=live").has("pin top.2 quake{ending.option}")
  confirmed = desk.pins("LAYOUT").filter(line => line.contains("quake"))
  desk.run(["MERGE under={desk.state.live.number}"])
  expect desk.listed("CHANGES in=live") == []
  desk.run(["PUBLISH"])
  expect desk.pins("LAYOUT").filter(line => line.contains("quake")) == confirmed
}

// ## Drafts that an older desk saved

test "a draft from an older desk merges as if expired pins had never been there" {
  var desk = flood_pinned()
  _ = desk.state.drafts.update("ann", draft => { draft.timed_pins = none })
  desk.run(["PIN {extended}"])
  desk.now += 4s
  desk.run_as("bob", ["MERGE", "PUBLISH"])
  expect desk.listed("CHANGES in=live") == []
  desk.run(["MERGE"])
  expect desk.listed("CHANGES") == ["pin {extended}"]
}

test "an expired pin that an older desk's draft lacks counts as taken off when it's published" {
  var desk = flood_pinned()
  _ = desk.state.drafts.update("bob", draft => { draft.timed_pins = none })
  desk.run(["PIN {extended}"])
  desk.now += 4s
  desk.run_as("bob", ["UNPIN top.2", "PUBLISH"])
  expect desk.listed("MERGE", "ERR clash ") == ["pin {extended}"]
}
