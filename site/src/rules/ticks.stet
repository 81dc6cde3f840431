// A chase moves in equal ticks, so it doesn't depend on how fast the screen is.
pub const ticks_per_second = 50
pub const tick_seconds = 0.02

pub fn seconds(ticks: Int) -> F64 { F64(ticks) / F64(ticks_per_second) }

expect seconds(1) == tick_seconds

pub fn ticks_in(time: Duration) -> Int { time.ms() * ticks_per_second / 1000 }

expect ticks_in(1.2s) == 60

pub fn time_text(ticks: Int) -> Text { "{seconds(ticks).to_fixed(2)} s" }

expect time_text(259) == "5.18 s"
