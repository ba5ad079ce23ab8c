// Plans and coverage, as people read them.
import time
import ./changes { Changes }
import ./conditions
import ./coverage { Coverage }
import ./download { Download }
import ./planner { Plan }
import ./printout { Printout }
import ./region { Region }
import ./replica { Fetched }
import ./schema { Schema }
import ./segments

pub fn plan(layout: Schema, parts: Plan) -> Printout {
  section(layout, "local", parts.local) + section(layout, "remaining", parts.remaining)
}

pub fn status(layout: Schema, state: Coverage, now: Moment) -> Printout {
  var text = section(layout, "held", state.held(now))
    + section(layout, "to fetch", state.to_fetch(layout.whole_table(), now))
  if not state.followed.is_empty() { text += followed(layout, state.followed) }
  text
}

pub fn followed(layout: Schema, regions: [Region]) -> Printout {
  section(layout, "followed", regions)
}

pub fn fetched(layout: Schema, outcome: Fetched) -> Printout {
  Fetched { download, counts, rows_left } = outcome
  text = section(layout, "fetched {rows(segments.row_count(download.segments))}", download.regions)
  if rows_left > 0 { return text + printout.of("{rows(rows_left)} left\n") }
  Changes { new, changed, gone } = counts else return text
  text + printout.of("{new} new, {changed} changed, {gone} gone\n")
}

pub fn downloads(layout: Schema, listed: [(Download, Int)], now: Moment) -> Printout {
  if listed.is_empty() { return printout.of("no downloads\n") }
  listed.flat_map(
    ((download, count)) => section(layout, summary(download, count, now), download.regions)
  )
}

fn summary(download: Download, row_count: Int, now: Moment) -> Text {
  validity = if download.is_fresh(now) {
    "expires {to_minute(download.expires_at)}"
  } else if now < download.fetched_at {
    "not trusted, as the clock is far behind that"
  } else {
    "expired"
  }

  "{rows(row_count)} fetched {to_minute(download.fetched_at)}, {validity}"
}

fn to_minute(moment: Moment) -> Text { "{time.format(moment)[..16]}Z" }

// A heading, and a line for each region.
pub fn section(layout: Schema, heading: Str, regions: [Region]) -> Printout {
  if regions.is_empty() { return printout.of("{heading}: nothing\n") }
  var lines = conditions.write(layout, regions)
  lines.sort()
  var text = printout.of("{heading}:\n")
  for line in take lines { text += printout.of("  ") + line + printout.of("\n") }
  text
}

pub fn rows(count: Int) -> Text { count.with_noun("row", "rows") }
