// The desk's clock counts whole seconds, and an editor's times needn't. These tests compare what
// the desk says in advance with what it goes on to show.
import ./fake_desk { Desk, desk_after, noon }

type Quarters = Int where 0 <= it < 16  // of a second, from noon

fn time_at(quarters: Quarters) -> Text { "{noon + quarters * 250ms}" }

fn desk_with_story(release: Quarters) -> Desk {
  desk_after([
    "FILE scoop release={time_at(release)} : Scoop",
    "DRAFT",
    "SECTION lead slots=text fresh=1500ms",
  ])
}

test "a pin is accepted just if some tick of the clock would show it" (
  release: Quarters,
  until: Quarters,
) {
  var desk = desk_with_story(release)
  is_seen = [0, 4, 8, 12].any(tick => release <= tick and tick < until)
  expect desk.send("PIN lead.1 scoop until={time_at(until)}").starts_with("OK ") == is_seen
}

test "what's said of a later moment is what's said when it comes" (
  release: Quarters,
  until: Quarters,
  at: Quarters,
) {
  query = each("PREVIEW", "PAGE", "WHY lead.1", "WHY scoop")
  var desk = desk_with_story(release)
  _ = desk.send("PIN lead.1 scoop until={time_at(until)}")
  if query != "PREVIEW" { desk.run(["PUBLISH"]) }

  forecast = desk.send("{query} {time_at(at)}")
  desk.now += at / 4 * 1s
  expect forecast.starts_with("OK ") and forecast == desk.send(query)
}
