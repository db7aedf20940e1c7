// These read the printed paths back, and walk them through the plan.
import ./drawing { draw_plans, draw_plans_to_mend, draw_plans_with_thin_sprues }
import ./helpers { upright }
import ./model { Model, height }

// What's printed after `label` in the paths at `point`, or none for "no path".
fn traced(casting: Plan, found: Findings, point: Size, label: Str) -> Text? {
  text = describe_paths(casting, found, point)
  expect text.starts_with("Paths at {casting.points[point].name}\n")
  [row] =
    text.lines().filter_map(line => line.strip_prefix("  {label} ")) else panic("one row each")
  if row.trim() == "no path" { none } else { row.trim() }
}

fn segment_named(casting: Plan, name: Str) -> Segment {
  casting.segments.first_where(segment => segment.name == name) else panic("no segment {name}")
}

// Reads a path such as "a -(s)-> b", and checks that each segment joins the points around it.
fn read_walk(casting: Plan, text: Str) -> Walk {
  var walk = Walk { points: [], segments: [] }
  for index, word in text.words().list() {
    if index % 2 == 0 {
      walk.points.push(
        casting.points.find_where(point => point.name == word) else panic("no point {word}")
      )
    } else {
      walk.segments.push(
        casting.segments.find_where(segment => "-({segment.name})->" == word)
          else panic("no segment {word}")
      )
    }
  }

  expect walk.points.size == walk.segments.size + 1 and Set.of(walk.points).size == walk.points.size
  for step, index in walk.segments {
    segment = casting.segments[index]
    expect [segment.from, segment.to].sorted() == walk.points[step..step + 2].sorted()
  }

  walk
}

// Passes `check` each point of some drawn plans.
fn at_each_point(seed: u64, check: fn(Model, Findings, Size)) {
  for casting in draw_plans(seed, 5)
      + draw_plans_with_thin_sprues(seed, 2)
      + draw_plans_to_mend(seed, 2) {
    slow = Model(casting)
    found = findings.examine(casting)
    for point in 0..casting.points.size { check(slow, found, point) }
  }
}

test "a filling path comes from the highest cup that it can, and is never above that" (seed: u64) {
  at_each_point(seed, (slow, found, point) => {
    casting = slow.casting
    text = traced(casting, found, point, "filling")
    expect (text is not none) == slow.gets_metal(point)

    walk = read_walk(casting, text else return)
    expect casting.points[walk.points[0]].opening == :cup and walk.end() == point
    heights = walk.points.map(stop => height(casting, casting.pour, stop))
    expect heights[0] == slow.levels[point] and heights.max() == heights[0]
  })
}

test "a venting path leads to open air, and never descends" (seed: u64) {
  at_each_point(seed, (slow, found, point) => {
    casting = slow.casting
    text = traced(casting, found, point, "venting")
    expect (text is not none) == slow.is_vented(point)

    walk = read_walk(casting, text else return)
    expect walk.points[0] == point and casting.points[walk.end()].opening is some(:cup | :vent)
    expect walk.points.map(stop => height(casting, casting.pour, stop)).is_sorted()
  })
}

test "a draining path leads to an opening, and never rises" (seed: u64) {
  at_each_point(seed, (slow, found, point) => {
    casting = slow.casting
    text = traced(casting, found, point, "draining")
    expect (text is not none) == slow.is_drained(point)

    walk = read_walk(casting, text else return)
    expect walk.points[0] == point and casting.points[walk.end()].opening is not none
    expect walk.points.map(stop => -height(casting, casting.melt_out, stop)).is_sorted()
  })
}

// The thickest section that ends at `point`, or the first of several that tie.
fn section_at(casting: Plan, point: Size) -> Segment? {
  sections = casting.segments.filter(segment => {
    segment.role is :piece and [segment.from, segment.to].has(point)
  })

  sections.first_where(section => sections.all(other => other.thickness <= section.thickness))
}

test "a feeding path comes from a reservoir that's high enough, and is as thick as any" (
  seed: u64,
) {
  at_each_point(seed, (slow, found, point) => {
    casting = slow.casting
    section = section_at(casting, point)
    best = slow.thickest_supply(point, section)
    text = traced(casting, found, point, "feeding")
    expect (text is not none) == (best > 0)

    row = text else return
    thickness = ", at least {F64(Amount.units(best))} mm thick: "
    (source, some(path)) = row.cut_text(thickness) else panic("'{row}' lacks '{thickness}'")
    reservoir = segment_named(casting, source.trim_prefix("from "))
    walk = read_walk(casting, path)
    expect slow.serves(reservoir, section) and slow.carries(reservoir, best)
    expect [reservoir.from, reservoir.to].has(walk.points[0]) and walk.end() == point
    expect walk.segments.all(index => slow.carries(casting.segments[index], best))
  })
}

// The ball's top is at 50, so it's high enough for a section that's level and at most 50 thick.
fn source_at_hub(sections: Str) -> Text {
  casting = upright("""
    point hub 0 0 0
    point mouth 0 0 200 cup
    point tip 0 9 50
    point level 70 0 0
    point raised -70 0 10
    rod sprue mouth hub 8
    reservoir ball hub tip 48
    {sections}
    """)

  row = traced(casting, findings.examine(casting), 0, "feeding") else panic("the hub is fed")
  row.cut(',').0
}

test "the reservoir is high enough for the thickest section at the point, or the first of those" {
  expect source_at_hub("piece b hub raised 49\npiece a hub level 50") == "from ball"
  expect source_at_hub("piece a hub level 49\npiece b hub raised 50") == "from sprue"
  expect source_at_hub("piece a hub level 50\npiece b hub raised 50") == "from ball"
  expect source_at_hub("piece b hub raised 50\npiece a hub level 50") == "from sprue"
}

test "at a point where no section ends, any reservoir will do" {
  expect source_at_hub("rod a hub level 60\npiece b level raised 60") == "from ball"
}
