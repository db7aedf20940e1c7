// Puts the results into words.
import unicode
import ./findings { Findings }
import ./metal
import ./plan { Plan }
import ./pockets { Pocket }

pub fn describe(plan: Plan, found: Findings) -> Text {
  touching = plan.segments_by_point()
  sections = [
    section(
      "Trapped air: in the pouring position, every path to open air descends",
      found.trapped_air.map(pocket => pocket_line(plan, touching, pocket)),
    ),
    section(
      "Undrained wax: in the melt-out position, every path to an opening rises",
      found.undrained_wax.map(pocket => pocket_line(plan, touching, pocket)),
    ),
  ]

  "{sections.join("")}{metal_needed(plan)}\n{verdict(found.trouble_count())}\n"
}

fn section(heading: Str, lines: [Text]) -> Text {
  if lines.is_empty() { "" } else { "{heading}\n  {lines.join("\n  ")}\n\n" }
}

fn pocket_line(plan: Plan, touching: [List<Size>], pocket: Pocket) -> Text {
  top = pocket.points[0]
  segments = touching[top].map(index => plan.segments[index].name).join(", ")
  others = pocket.points[1..].map(point => plan.points[point].name).join(", ")
  extent = if others.is_empty() { "" } else { ", reaching back to {others}" }
  "at {plan.points[top].name} (in {segments}){extent}"
}

fn verdict(trouble_count: Int) -> Text {
  if trouble_count == 0 { return "No trouble found." }
  "{trouble_count.with_noun("troubled spot", "troubled spots")} found."
}

fn metal_needed(plan: Plan) -> Text {
  estimate = metal.estimate(plan)
  rows = [
    metal_row(plan, "piece", estimate.piece),
    metal_row(plan, "channels", estimate.channels),
    metal_row(plan, "total", estimate.piece + estimate.channels),
  ]

  table_text = unicode.format_table(rows, [:left, :right, :right])
  "Metal needed, at {plan.density.text().without_trailing_zeros()} g/cm3\n{table_text}"
}

fn metal_row(plan: Plan, label: Str, volume: i128) -> List<Text> {
  [
    "  {label}",
    "{metal.cubic_centimeters(volume).to_fixed(1)} cm3",
    "{metal.kilograms(plan, volume).to_fixed(3)} kg",
  ]
}
