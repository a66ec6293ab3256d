// The desk's clock, which counts whole seconds.

pub const tick = 1s

// Rounding down means that no story is released early. A change reads this too, and not `tx.now`,
// which stands still when the clock is set back a little. It could then confirm breaking news that
// no page would show.
pub fn desk_time() -> Moment { Clock.now().round_down(tick) }
