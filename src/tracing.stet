// Spells out the paths that metal, air and wax take to and from one point.
import unicode
import ./findings { Findings }
import ./plan { Amount, Plan }
import ./routes { Route, Walk, follow }

pub fn describe_paths(plan: Plan, found: Findings, point: Size) -> Text {
  rows: List<List<Text>> = [
    ["  filling", way_in(plan, found.metal, point)],
    ["  venting", way_out(plan, found.air, point)],
    ["  draining", way_out(plan, found.wax, point)],
    ["  feeding", supply(plan, found, point)],
  ]

  "Paths at {plan.points[point].name}\n{unicode.format_table(rows, [])}\n"
}

const no_path = "no path"

fn way_in(plan: Plan, ways: [Route], point: Size) -> Text {
  walk = follow(plan, ways, point) else return no_path
  inward(plan, walk)
}

fn way_out(plan: Plan, ways: [Route], point: Size) -> Text {
  walk = follow(plan, ways, point) else return no_path
  spelled(plan, walk.points, walk.segments)
}

fn supply(plan: Plan, found: Findings, point: Size) -> Text {
  walk = follow(plan, found.feeding.routes, point) else return no_path
  reservoir = found.feeding.reservoirs[walk.end()] else panic("a feeding path ends at a reservoir")
  narrowest = Amount.units(found.feeding.routes[point].width).text().without_trailing_zeros()
  "from {plan.segments[reservoir].name}, at least {narrowest} mm thick: {inward(plan, walk)}"
}

// Metal flows toward the point, which is against the direction of its walk.
fn inward(plan: Plan, walk: Walk) -> Text {
  spelled(plan, walk.points.reversed(), walk.segments.reversed())
}

fn spelled(plan: Plan, points: [Size], segments: [Size]) -> Text {
  var text = copy plan.points[points[0]].name
  for step, index in segments {
    text.add(" -({plan.segments[index].name})-> {plan.points[points[step + 1]].name}")
  }

  text
}
