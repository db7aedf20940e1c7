// Puts the results into words.
import unicode
import ./feeding { Feeding, thickness_needed }
import ./filling
import ./findings { Findings }
import ./metal
import ./plan { Amount, Plan, Segment, height, to_millimeters }
import ./pockets { Pocket }
import ./tracing

pub fn describe(plan: Plan, found: Findings, traced_points: [Size]) -> Text {
  touching = plan.segments_by_point()
  level = filling.metal_level(plan)
  ratio = plain(plan.ratio)
  sections = [
    section(
      "Trapped air: in the pouring position, every path to open air descends",
      found.trapped_air.map(pocket => pocket_line(plan, touching, pocket)),
    ),
    section(
      "Undrained wax: in the melt-out position, every path to an opening rises",
      found.undrained_wax.map(pocket => pocket_line(plan, touching, pocket)),
    ),
    section(
      "Unfilled: metal rises no higher than the cup",
      found.unfilled.map(index => unfilled_line(plan, level, plan.segments[index])),
    ),
    section(
      "Spills: metal runs out of an opening that's below the cup",
      found.spills.map(point => spill_line(plan, level, point)),
    ),
    section(
      "Cut off from molten metal: every path to a reservoir narrows below the ratio of {ratio}",
      found.feeding.cut_off.map(index => cut_off_line(plan, found.feeding, plan.segments[index])),
    ),
  ]

  paths = traced_points.map(point => tracing.describe_paths(plan, found, point))
  "{sections.join("")}{paths.join("")}{metal_needed(plan)}\n{verdict(found.trouble_count())}\n"
}

fn section(heading: Str, lines: [Text]) -> Text {
  if lines.is_empty() { "" } else { "{heading}\n  {lines.join("\n  ")}\n\n" }
}

fn pocket_line(plan: Plan, touching: [List<Size>], pocket: Pocket) -> Text {
  top = pocket.points[0]
  segments = touching[top].map(index => plan.segments[index].name).join(", ")
  others = pocket.points[1..].map(point => plan.points[point].name).join(", ")
  extent = if others.is_empty() { "" } else { ", reaching back to {others}" }
  "at {plan.points[top].name} (in {segments}){extent}"
}

fn unfilled_line(plan: Plan, level: Int, segment: Segment) -> Text {
  top = if pour_height(plan, segment.from) >= pour_height(plan, segment.to) {
    segment.from
  } else {
    segment.to
  }

  excess = pour_height(plan, top) - level
  if excess <= 0 {
    return "{segment.name}: no path from the cup gets there without rising above it"
  }

  distance = pour_distance(plan, excess)
  "{segment.name}: its end at {plan.points[top].name} is {distance} above the cup"
}

fn spill_line(plan: Plan, level: Int, point: Size) -> Text {
  distance = pour_distance(plan, level - pour_height(plan, point))
  "at {plan.points[point].name}, {distance} below the cup"
}

fn pour_height(plan: Plan, point: Size) -> Int { height(plan.points[point].position, plan.pour) }

// In a tilted mold, a difference in height can be too small to show.
fn pour_distance(plan: Plan, rise: Int) -> Text {
  millimeters = to_millimeters(rise, plan.pour)
  if millimeters < 0.1 { return "less than 0.1 mm" }
  "{millimeters.to_fixed(1).without_trailing_zeros()} mm"
}

fn cut_off_line(plan: Plan, supply: Feeding, part: Segment) -> Text {
  need = "{part.name} ({plain(part.thickness)} mm) needs {plain(thickness_needed(plan, part))} mm"
  index = supply.neck(part) else return "{need}, but no path of metal leads to a reservoir"
  neck = plan.segments[index]
  "{need}, but its best path narrows to {plain(neck.thickness)} mm at {neck.name}"
}

fn plain(number: Amount) -> Text { number.text().without_trailing_zeros() }

fn verdict(trouble_count: Int) -> Text {
  if trouble_count == 0 { return "No trouble found." }
  "{trouble_count.with_noun("troubled spot", "troubled spots")} found."
}

fn metal_needed(plan: Plan) -> Text {
  estimate = metal.estimate(plan)
  rows = [
    metal_row(plan, "piece", estimate.piece),
    metal_row(plan, "channels", estimate.channels),
    metal_row(plan, "total", estimate.piece + estimate.channels),
  ]

  table_text = unicode.format_table(rows, [:left, :right, :right])
  "Metal needed, at {plain(plan.density)} g/cm3\n{table_text}"
}

fn metal_row(plan: Plan, label: Str, volume: i128) -> List<Text> {
  [
    "  {label}",
    "{metal.cubic_centimeters(volume).to_fixed(1)} cm3",
    "{metal.kilograms(plan, volume).to_fixed(3)} kg",
  ]
}
