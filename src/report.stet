// Puts the results into words.
import unicode
import ./feeding { thickness_needed }
import ./filling { is_full, twice_depth }
import ./findings { Findings }
import ./head { Head }
import ./metal
import ./plan { Plan, Segment, millimeters_short, plain, to_millimeters }
import ./pockets { Pocket }
import ./standing { head_needed }
import ./tracing

const air_heading = "Trapped air: in the pouring position, every path to open air descends"
const wax_heading = "Undrained wax: in the melt-out position, every path to an opening rises"
const unfilled_heading = "Unfilled: metal rises no higher than the cup"
const spills_heading = "Spills: metal runs out of an opening that's below the cup"

const cut_off_heading =
  "Cut off from molten metal: every path to a reservoir narrows below the ratio of"

const head_heading = "Too little head: no reservoir in reach rises a section's thickness above it"

// A report, taken apart into the lines under each heading, and what comes before the verdict.
pub spec data Layout {
  trapped_air: List<List<u8>>,
  undrained_wax: List<List<u8>>,
  unfilled: List<List<u8>>,
  spills: List<List<u8>>,
  cut_off: List<List<u8>>,
  too_little_head: List<List<u8>>,
  ratio: List<u8>,
  paths_and_metal: List<u8>,
}

// Whether `text` has a line for each spot, under the heading of its kind, and ends with their
// count.
pub spec fn tells(text: [u8], plan: Plan, found: Findings) -> Bool {
  any layout: Layout { lays_out(text, layout, plan, found) }
}

spec fn lays_out(text: [u8], layout: Layout, plan: Plan, found: Findings) -> Bool {
  text
      == under(air_heading, layout.trapped_air)
        + under(wax_heading, layout.undrained_wax)
        + under(unfilled_heading, layout.unfilled)
        + under(spills_heading, layout.spills)
        + under(cut_off_heading + " " + layout.ratio, layout.cut_off)
        + under(head_heading, layout.too_little_head)
        + layout.paths_and_metal
        + "\n"
        + count_in_words(found.trouble_count())
        + "\n"
    and name_tops(layout.trapped_air, plan, found.trapped_air)
    and name_tops(layout.undrained_wax, plan, found.undrained_wax)
    and name_unfilled(layout.unfilled, plan, found.unfilled)
    and name_spills(layout.spills, plan, found.spills)
    and name_cut_off(layout.cut_off, plan, found.cut_off, found.necks)
    and name_too_little_head(layout.too_little_head, plan, found.head)
}

spec fn under(heading: [u8], lines: [[u8]]) -> [u8] {
  if lines.size == 0 { "" } else { heading + "\n  " + lines.join("\n  ") + "\n\n" }
}

spec fn count_in_words(count: Int) -> [u8] {
  if count == 0 { return "No trouble found." }
  decimal_with_commas(count)
    + if count == 1 { " troubled spot found." } else { " troubled spots found." }
}

spec fn name_tops(lines: [[u8]], plan: Plan, pockets: [Pocket]) -> Bool {
  lines.size == pockets.size and every i, pocket in pockets {
    pocket.points.size > 0
      and pocket.points[0] < plan.points.size
      and lines[i].starts_with("at " + plan.points[pocket.points[0]].name + " (in ")
  }
}

spec fn name_unfilled(lines: [[u8]], plan: Plan, segments: [Size]) -> Bool {
  lines.size == segments.size and every i, index in segments {
    index < plan.segments.size and lines[i].starts_with(plan.segments[index].name + ": ")
  }
}

spec fn name_spills(lines: [[u8]], plan: Plan, points: [Size]) -> Bool {
  lines.size == points.size and every i, point in points {
    point < plan.points.size and lines[i].starts_with("at " + plan.points[point].name + ", ")
  }
}

spec fn name_cut_off(lines: [[u8]], plan: Plan, sections: [Size], necks: [Size?]) -> Bool {
  lines.size == sections.size and every i, index in sections {
    index < plan.segments.size
      and i < necks.size
      and names_neck(lines[i], plan, plan.segments[index], necks[i])
  }
}

spec fn names_neck(line: [u8], plan: Plan, section: Segment, neck: Size?) -> Bool {
  line.starts_with(section.name + " (")
    and if neck is some(index) {
      index < plan.segments.size and line.ends_with(" at " + plan.segments[index].name)
    } else {
      line.ends_with("no path of metal leads to a reservoir")
    }
}

spec fn name_too_little_head(lines: [[u8]], plan: Plan, heads: Head) -> Bool {
  lines.size == heads.too_little.size and every i, index in heads.too_little {
    index < plan.segments.size
      and index < heads.reservoirs.size
      and names_reservoir(lines[i], plan, plan.segments[index], heads.reservoirs[index])
  }
}

spec fn names_reservoir(line: [u8], plan: Plan, section: Segment, reservoir: Size?) -> Bool {
  line.starts_with(section.name + " (")
    and reservoir is some(index)
    and index < plan.segments.size
    and line.contains(" mm): " + plan.segments[index].name + " is ")
}

pub fn describe(plan: Plan, found: Findings, traced_points: [Size]) -> Text {
  claim tells(result, plan, found)

  touching = plan.segments_by_point()
  highest = plan.highest_cup_height()
  ratio = plain(plan.ratio)
  trapped_air = found.trapped_air.map(pocket => pocket_line(plan, touching, pocket))
  undrained_wax = found.undrained_wax.map(pocket => pocket_line(plan, touching, pocket))
  unfilled =
    found.unfilled.map(index => unfilled_line(plan, found.levels, highest, plan.segments[index]))
  spills = found.spills.map(point => spill_line(plan, found.levels, point))
  cut_off = List.filled_by(found.cut_off.size, at => {
    cut_off_line(plan, plan.segments[found.cut_off[at]], found.necks[at])
  })

  too_little_head = found.head.too_little.map(index => {
    head_line(plan, plan.segments[index], found.head.reservoirs[index])
  })

  trouble = paragraph(air_heading, trapped_air)
    + paragraph(wax_heading, undrained_wax)
    + paragraph(unfilled_heading, unfilled)
    + paragraph(spills_heading, spills)
    + paragraph("{cut_off_heading} {ratio}", cut_off)
    + paragraph(head_heading, too_little_head)

  paths = traced_points.map(point => tracing.describe_paths(plan, found, point))
  paths_and_metal = "{paths.join("")}{metal_needed(plan)}"
  text = "{trouble}{paths_and_metal}\n{verdict(found.trouble_count())}\n"
  spec layout = Layout {
    trapped_air,
    undrained_wax,
    unfilled,
    spills,
    cut_off,
    too_little_head,
    ratio,
    paths_and_metal,
  }

  prove name_tops(layout.trapped_air, plan, found.trapped_air)
  prove name_tops(layout.undrained_wax, plan, found.undrained_wax)
  prove name_unfilled(layout.unfilled, plan, found.unfilled)
  prove name_spills(layout.spills, plan, found.spills)
  prove name_cut_off(layout.cut_off, plan, found.cut_off, found.necks)
  prove name_too_little_head(layout.too_little_head, plan, found.head)
  prove lays_out(text, layout, plan, found)
  text
}

fn paragraph(heading: Str, lines: [Text]) -> Text {
  claim result == under(heading, lines)

  if lines.is_empty() { "" } else { "{heading}\n  {lines.join("\n  ")}\n\n" }
}

fn pocket_line(plan: Plan, touching: [List<Size>], pocket: Pocket) -> Text {
  top = pocket.points[0]
  segments = touching[top].map(index => plan.segments[index].name).join(", ")
  others = pocket.points[1..].map(point => plan.points[point].name).join(", ")
  extent = if others.is_empty() { "" } else { ", reaching back to {others}" }
  "at {plan.points[top].name} (in {segments}){extent}"
}

// Measures from the cup whose metal gets to the segment, or from the highest if none does.
fn unfilled_line(plan: Plan, levels: [Int?], highest: Int, segment: Segment) -> Text {
  claim result.starts_with(segment.name + ": ")

  if is_full(segment, levels) { return side_line(plan, levels, segment) }

  top = plan.top_end(segment)
  level = levels[segment.other_end(top)] else highest
  excess = plan.pour_height(top) - level
  if excess <= 0 {
    return "{segment.name}: no path from the cup gets there without rising above it"
  }

  distance = pour_distance(plan, excess)
  "{segment.name}: its end at {plan.points[top].name} is {distance} above the cup"
}

fn side_line(plan: Plan, levels: [Int?], section: Segment) -> Text {
  claim result.starts_with(section.name + ": ")

  level = levels[section.from] else panic("a full section has metal")
  excess = millimeters_short(twice_depth(plan, section, level), section.thickness, plan.pour) / 2.0
  "{section.name}: its side is {in_words(excess)} above the cup"
}

fn spill_line(plan: Plan, levels: [Int?], point: Size) -> Text {
  level = levels[point] else panic("metal gets to a spill")
  distance = pour_distance(plan, level - plan.pour_height(point))
  "at {plan.points[point].name}, {distance} below the cup"
}

fn pour_distance(plan: Plan, rise: Int) -> Text { in_words(to_millimeters(rise, plan.pour)) }

// In a tilted mold, a difference in height can be too small to show.
fn in_words(millimeters: F64) -> Text {
  if millimeters < 0.1 { return "less than 0.1 mm" }
  "{millimeters.to_fixed(1).without_trailing_zeros()} mm"
}

fn cut_off_line(plan: Plan, section: Segment, blamed: Size?) -> Text {
  claim names_neck(result, plan, section, blamed)

  need = "{section.name} ({plain(section.thickness)} mm) needs {plain(thickness_needed(plan, section))} mm"
  index = blamed else return "{need}, but no path of metal leads to a reservoir"
  neck = plan.segments[index]
  "{need}, but its best path narrows to {plain(neck.thickness)} mm at {neck.name}"
}

fn head_line(plan: Plan, section: Segment, best: Size?) -> Text {
  claim names_reservoir(result, plan, section, best)

  reservoir = plan.segments[best else panic("a section with too little head has a reservoir")]
  rise = plan.top(reservoir) - plan.top(section)
  distance = in_words(millimeters_short(rise, head_needed(section), plan.pour))
  "{section.name} ({plain(section.thickness)} mm): {reservoir.name} is {distance} too low"
}

fn verdict(trouble_count: Int) -> Text {
  claim result == count_in_words(trouble_count)

  if trouble_count == 0 { return "No trouble found." }
  "{trouble_count.with_noun("troubled spot", "troubled spots")} found."
}

fn metal_needed(plan: Plan) -> Text {
  estimate = metal.estimate(plan)
  rows = [
    metal_row(plan, "piece", estimate.piece),
    metal_row(plan, "channels", estimate.channels),
    metal_row(plan, "total", estimate.piece + estimate.channels),
  ]

  table_text = unicode.format_table(rows, [:left, :right, :right])
  "Metal needed, at {plain(plan.density)} g/cm3\n{table_text}"
}

fn metal_row(plan: Plan, label: Str, volume: i128) -> List<Text> {
  [
    "  {label}",
    "{metal.cubic_centimeters(volume).to_fixed(1)} cm3",
    "{metal.kilograms(plan, volume).to_fixed(3)} kg",
  ]
}
