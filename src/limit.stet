// The architect's limit on lost sun, and the hours and percentages that she's shown.

import ./tracing { Tally }

pub type Tenths = Decimal(1)
pub type Hours = Tenths where 0 <= it, "can't be negative"
pub type Percent = Tenths where 0 <= it <= 100, "must be 0 to 100"

// The most that any one window may lose over the season. `percent` is of the sun that it has now.
pub data Limit { hours: Hours?, percent: Percent? }
  where hours is not none or percent is not none, "needs hours, percent or both"

// The limit in exact terms. `rays_per_hour` is how many rays reach a window in an hour of full sun.
pub spec fn is_within(limit: Limit, now: Int, lost: Int, rays_per_hour: Int) -> Bool {
  (if limit.hours is some(hours) { lost * 10 <= hours.units * rays_per_hour })
    and (if limit.percent is some(percent) { lost * 1000 <= percent.units * now })
}

// Figures are rounded up. So a loss never shows as zero, and one that's over a limit looks it.
pub fn hours_of(rays: Int, rays_per_hour: Int) -> Tenths {
  require rays_per_hour > 0

  claim (result.units - 1) * rays_per_hour < rays * 10 <= result.units * rays_per_hour

  Tenths.units((rays * 10).ceil_div(rays_per_hour))
}

// A window that has no sun has none to lose.
pub fn percent_lost(tally: Tally) -> Tenths {
  claim if tally.now > 0 {
    (result.units - 1) * tally.now < tally.lost * 1000 <= result.units * tally.now
  }

  if tally.now == 0 { 0 } else { Tenths.units((tally.lost * 1000).ceil_div(tally.now)) }
}

// It judges the figures that are shown, so that a reader can check the verdict.
pub fn Limit.allows(self, tally: Tally, rays_per_hour: Int) -> Bool {
  require rays_per_hour > 0, 0 <= tally.lost <= tally.now

  claim result == is_within(self, tally.now, tally.lost, rays_per_hour)

  if @hours is some(hours) and hours_of(tally.lost, rays_per_hour) > hours { return false }
  if @percent is some(percent) and percent_lost(tally) > percent { return false }
  true
}

// As in "40.0 h and 20.0%".
pub fn Limit.label(self) -> Text {
  var parts = List<Text>()
  if @hours is some(hours) { parts.push("{hours} h") }
  if @percent is some(percent) { parts.push("{percent}%") }
  parts.join(" and ")
}
