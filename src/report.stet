// Plans and coverage, as people read them.
import ./conditions
import ./coverage { Coverage }
import ./planner { Plan }
import ./region { Region }
import ./schema { Schema }

pub fn plan(layout: Schema, parts: Plan) -> Text {
  section(layout, "local", parts.local) + section(layout, "remaining", parts.remaining)
}

pub fn status(layout: Schema, state: Coverage, now: Moment) -> Text {
  section(layout, "held", state.held(now)) + to_fetch(layout, state, now)
}

pub fn to_fetch(layout: Schema, state: Coverage, now: Moment) -> Text {
  section(layout, "to fetch", state.to_fetch(layout.whole_table(), now))
}

// A heading, and a line for each region.
pub fn section(layout: Schema, heading: Str, regions: [Region]) -> Text {
  if regions.is_empty() { return "{heading}: nothing\n" }
  lines = regions.map(piece => "  {conditions.write(layout, piece)}\n").sorted()
  "{heading}:\n{lines.join("")}"
}

pub fn rows(count: Int) -> Text { count.with_noun("row", "rows") }
