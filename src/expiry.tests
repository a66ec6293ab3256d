// What CHANGES and MERGE make of a pin once its time is up.
import ./fake_desk { Desk }
import ./newsroom { quiet_day_and }

// Edition 2 pins flood for three seconds, and Ann and Bob each have a draft of it.
fn flood_pinned() -> Desk {
  var desk = quiet_day_and(["DRAFT", "PIN top.2 flood until=+3s", "PUBLISH", "DRAFT"])
  desk.run_as("bob", ["DRAFT"])
  desk
}

const extended = "top.2 flood until=2027-01-07T13:00:00Z"
const extended_by_bob = "top.2 has flood pinned by bob until 2027-01-07T13:00:00Z"

// ## The ticket's cases

test "a published unpin still clashes with a longer pin after the old one's time is up" {
  var desk = flood_pinned()
  desk.run(["PIN {extended}"])
  desk.run_as("bob", ["UNPIN top.2", "PUBLISH"])
  desk.now += 4s
  expect desk.listed("CHANGES in=live") == ["unpin flood"]
  expect desk.listed("MERGE", "ERR clash ") == ["pin {extended}"]
  expect desk.listed("MERGE under=3") == ["dropped: pin {extended}"]
  expect desk.slugs("PREVIEW") == "budget rain essay cup"
}

test "a draft's unpin still clashes with a longer pin after the old one's time is up" {
  var desk = flood_pinned()
  desk.run(["UNPIN top.2"])
  desk.run_as("bob", ["PIN {extended}", "PUBLISH"])
  desk.now += 4s
  expect desk.listed("CHANGES") == ["unpin flood"]
  expect desk.listed("MERGE", "ERR clash ") == ["unpin flood"]
  expect desk.listed("MERGE under=3") == ["dropped: unpin flood"]
  expect desk.listed("LAYOUT in=draft").last() == extended_by_bob
  expect desk.listed("CHANGES") == []
}

test "a live pin that ran out doesn't clash with a longer one" {
  var desk = flood_pinned()
  desk.run(["PIN {extended}"])
  desk.run_as("bob", ["SECTION sport fresh=6h", "PUBLISH"])
  desk.now += 4s
  expect desk.listed("CHANGES in=live") == ["set sport fresh=6h"]
  desk.run(["MERGE"])
  expect desk.listed("CHANGES") == ["pin {extended}"]
}

test "a draft that's opened after a pin ran out hasn't taken it off" {
  var desk = flood_pinned()
  desk.run_as("bob", ["PIN {extended}"])
  desk.now += 4s
  desk.run(["DISCARD", "DRAFT"])
  desk.run_as("bob", ["PUBLISH"])
  expect desk.listed("CHANGES") == []
  desk.run(["MERGE"])
  expect desk.listed("LAYOUT in=draft").last() == extended_by_bob
}
