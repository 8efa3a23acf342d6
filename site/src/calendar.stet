// The player's own date, and the daily levels that have been dealt for the list of levels.
import time { Date }
import ./background
import ./rules/daily { daily_level }
import ./rules/level { Level }

pub var dealt = Map<Date, Level>()

pub fn today() -> Date { time.date(Clock.now() + 1m * Window.utc_offset_minutes()) }

// A deal runs the solver many times, so a week of them on the page's own thread would hold it up.
pub fn deal(date: Date) {
  if @dealt.has(date) { return }
  level = await background.run(() => daily_level(date))
  @dealt[date] = level
}
