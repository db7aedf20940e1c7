// Spells out the paths that metal, air and wax take to and from one point.
import unicode
import ./feeding { Supply, supply_from }
import ./findings { Findings }
import ./plan { Amount, Plan, Segment, plain }
import ./routes { Route, Walk, follow }
import ./standing { standing, standing_needed }

pub fn describe_paths(plan: Plan, found: Findings, point: Size) -> Text {
  rows: List<List<Text>> = [
    ["  filling", way_in(plan, found.metal, point)],
    ["  venting", way_out(plan, found.air, point)],
    ["  draining", way_out(plan, found.wax, point)],
    ["  feeding", feeding_path(plan, found, point)],
  ]

  "Paths at {plan.points[point].name}\n{unicode.format_table(rows, [])}\n"
}

const no_path = "no path"

fn way_in(plan: Plan, ways: [Route], point: Size) -> Text {
  walk = follow(plan, ways, point) else return no_path
  inward(plan, walk)
}

fn way_out(plan: Plan, ways: [Route], point: Size) -> Text {
  walk = follow(plan, ways, point) else return no_path
  spelled(plan, walk.points, walk.segments)
}

// Where a section ends at the point, the reservoir has to be high enough for it. The search is made
// again only if the thickest path of all is from one that isn't.
fn feeding_path(plan: Plan, found: Findings, point: Size) -> Text {
  thickest = source_of(plan, found.supply, point) else return no_path
  section = thickest_section(plan, point) else return thickest.text(plan)
  needed = standing_needed(plan, section)
  if standing(plan, thickest.reservoir) >= needed { return thickest.text(plan) }

  high_enough = plan.reservoirs().filter(index => standing(plan, plan.segments[index]) >= needed)
  supply = supply_from(plan, found.levels, high_enough)
  high = source_of(plan, supply, point) else panic("metal comes from a cup")
  high.text(plan)
}

// Of the sections that end at `point`. A tie goes to the first in the plan.
fn thickest_section(plan: Plan, point: Size) -> Segment? {
  plan.segments
    .filter(segment => segment.role is :piece and (segment.from == point or segment.to == point))
    .min_by(section => -section.thickness.units)
}

// A reservoir, and the path to it.
data Source { reservoir: Segment, walk: Walk, narrowest: Amount }

fn source_of(plan: Plan, supply: Supply, point: Size) -> Source? {
  walk = try follow(plan, supply.routes, point)
  index = supply.reservoirs[walk.end()] else panic("a feeding path ends at a reservoir")
  Source {
    reservoir: plan.segments[index],
    walk,
    narrowest: Amount.units(supply.routes[point].width),
  }
}

fn Source.text(self, plan: Plan) -> Text {
  "from {@reservoir.name}, at least {plain(@narrowest)} mm thick: {inward(plan, @walk)}"
}

// Metal flows toward the point, which is against the direction of its walk.
fn inward(plan: Plan, walk: Walk) -> Text {
  spelled(plan, walk.points.reversed(), walk.segments.reversed())
}

fn spelled(plan: Plan, points: [Size], segments: [Size]) -> Text {
  var text = copy plan.points[points[0]].name
  for step, index in segments {
    text.add(" -({plan.segments[index].name})-> {plan.points[points[step + 1]].name}")
  }

  text
}
