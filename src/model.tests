// Slow, plain answers to what the checker works out, written from SPEC.md, README.md and NOTES.md.
// They mustn't call the real code, or a slip there would be in both.
import math { pi }
import ./helpers { reached_from }
import ./plan { Amount, Plan, Segment, Up }

pub data Model {
  casting: Plan,
  levels: List<Int?>,  // For each point, the height of the highest cup whose metal gets there.
}

pub fn Model.new(casting: Plan) -> Model {
  levels = points_of(casting).map(point => {
    sources = cups_of(casting).filter(cup => poured_from(casting, cup).has(point))
    sources.map(cup => height(casting, casting.pour, cup)).max()
  })

  Model { casting, levels }
}

pub fn points_of(casting: Plan) -> List<Int> { List.filled_by(casting.points.size, point => point) }

pub fn height(casting: Plan, up: Up, point: Int) -> Int {
  at = casting.points[point].position
  at.x.units * up.x.units + at.y.units * up.y.units + at.z.units * up.z.units
}

pub fn cups_of(casting: Plan) -> List<Int> {
  points_of(casting).filter(point => casting.points[point].opening == :cup)
}

// Where the metal would get to if `cup` were the only one.
fn poured_from(casting: Plan, cup: Int) -> List<Int> {
  level = height(casting, casting.pour, cup)
  reached_from(casting, cup, (_, _, to) => height(casting, casting.pour, to) <= level)
}

pub fn Model.gets_metal(self, point: Int) -> Bool { @levels[point] is not none }

fn Model.fills(self, segment: Segment) -> Bool {
  @gets_metal(segment.from) and @gets_metal(segment.to)
}

pub fn Model.is_reservoir(self, segment: Segment) -> Bool {
  segment.role is :reservoir
    or [segment.from, segment.to].any(end => @casting.points[end].opening == :cup)
}

pub fn Model.carries(self, segment: Segment, width: Int) -> Bool {
  @fills(segment) and segment.thickness.units >= width
}

// Where `up` has a whole length, these floats are exact. Elsewhere no drawn plan comes near a tie.
fn Model.up_length(self) -> F64 {
  up = @casting.pour
  F64(up.x.units.pow(2) + up.y.units.pow(2) + up.z.units.pow(2)).sqrt()
}

// How high the top of a reservoir has to be for `section`, unless it's at a cup.
fn Model.top_wanted(self, section: Segment) -> F64 {
  F64(@top(section)) + F64(section.thickness.units) * @up_length()
}

// Whether `segment` is a reservoir that's high enough for `section`. With no section, any will do.
pub fn Model.serves(self, segment: Segment, section: Segment?) -> Bool {
  if not @is_reservoir(segment) { return false }

  fed = section else return true
  @is_at_cup(segment) or F64(@top(segment)) >= @top_wanted(fed)
}

// The most that a path from `point` to a reservoir that serves `section` can be thick all along, or
// 0 if there's no path.
pub fn Model.thickest_supply(self, point: Int, section: Segment?) -> Int {
  widths = Set.of(@casting.segments.map(segment => Int(segment.thickness.units))).keys()
  widths
      .filter(width => {
        reached =
          reached_from(@casting, point, (via, _, _) => @carries(@casting.segments[via], width))
        @casting.segments.any(segment => {
          @serves(segment, section) and @carries(segment, width) and reached.has(segment.from)
        })
      })
      .max()
    else 0
}

// The segments that may be blamed for holding `section` back. Each is just as thick as the best
// path, and is a reservoir that serves the section or has a thicker supply at its far end. Such a
// path gets to it before getting to any point that has a thicker supply.
pub fn Model.necks(self, section: Segment) -> List<Int> {
  supply = points_of(@casting).map(point => @thickest_supply(point, section))
  best = max(supply[section.from], supply[section.to])
  var necks = List<Int>()
  for index, neck in @casting.segments {
    if neck.thickness.units != best or not @fills(neck) { continue }

    reached = [section.from, section.to].flat_map(end => {
      reached_from(@casting, end, (via, _, to) => {
        via != index and @carries(@casting.segments[via], best) and supply[to] == best
      })
    })

    for (near, far) in [(neck.from, neck.to), (neck.to, neck.from)] {
      if reached.has(near) and (@serves(neck, section) or supply[far] > best) {
        necks.push_unique(index)
      }
    }
  }

  necks
}

// The reservoirs that would keep `section` from being cut off, in the plan's order.
pub fn Model.in_reach(self, section: Segment) -> List<Int> {
  will_do = @casting.segments.map(segment => {
    @fills(segment)
      and segment.thickness.units * 1000 >= @casting.ratio.units * section.thickness.units
  })

  reached = [section.from, section.to].flat_map(end => {
    reached_from(@casting, end, (via, _, _) => will_do[via])
  })

  List.filled_by(will_do.size, index => index).filter(index => {
    segment = @casting.segments[index]
    will_do[index] and @is_reservoir(segment) and reached.has(segment.from)
  })
}

pub fn Model.is_at_cup(self, segment: Segment) -> Bool {
  cups_of(@casting).any(cup => cup == segment.from or cup == segment.to)
}

pub fn Model.top(self, segment: Segment) -> Int {
  max(@pour_height(segment.from), @pour_height(segment.to))
}

// The points that can be reached from `start` by a path that never descends, or never rises if
// `sign` is -1.
fn Model.above(self, up: Up, sign: Int, start: Int) -> List<Int> {
  reached_from(@casting, start, (_, from, to) => {
    sign * height(@casting, up, to) >= sign * height(@casting, up, from)
  })
}

pub fn Model.is_vented(self, start: Int) -> Bool {
  @above(@casting.pour, 1, start).any(point => @casting.points[point].opening is some(:cup | :vent))
}

pub fn Model.is_drained(self, start: Int) -> Bool {
  @above(@casting.melt_out, -1, start).any(point => @casting.points[point].opening is not none)
}

// A line of the report, as each way that it may read. There's a choice only where necks tie.
pub data Line { choices: List<Text> }

fn exactly(text: Str) -> Line { Line { choices: [text] } }

// The whole report, with the points that a pocket reaches back to in the plan's order.
pub fn Model.report(self) -> List<Line> {
  points = points_of(@casting)
  unvented = points.filter(point => not @is_vented(point))
  undrained = points.filter(point => not @is_drained(point))
  paragraphs: List<(Text, List<Line>)> = [
    (
      "Trapped air: in the pouring position, every path to open air descends",
      @pockets(@casting.pour, 1, unvented),
    ),
    (
      "Undrained wax: in the melt-out position, every path to an opening rises",
      @pockets(@casting.melt_out, -1, undrained),
    ),
    (
      "Unfilled: metal rises no higher than the cup",
      @casting.segments.filter_map(segment => @unfilled(segment)),
    ),
    (
      "Spills: metal runs out of an opening that's below the cup",
      points.filter_map(point => @spill(point)),
    ),
    (
      "Cut off from molten metal: every path to a reservoir narrows below the ratio of {plain(@casting.ratio)}",
      @casting.segments.filter_map(segment => @cut_off(segment)),
    ),
    (
      "Too little head: no reservoir in reach rises a section's thickness above it",
      @casting.segments.filter_map(segment => @too_little_head(segment)),
    ),
  ]

  var lines = List<Line>(), count = 0
  for (heading, spots) in paragraphs {
    if not spots.is_empty() { lines += [exactly(heading)] + spots + [exactly("")] }
    count += spots.size
  }

  verdict = match count {
    0 => "No trouble found."
    1 => "1 troubled spot found."
    else => "{count} troubled spots found."
  }

  lines + @metal() + [exactly(""), exactly(verdict)]
}

// Each point that's stuck belongs to the highest that it can get to, or the first of those.
fn Model.top_over(self, up: Up, sign: Int, start: Int) -> Int {
  @above(up, sign, start).sorted_by(point => (-sign * height(@casting, up, point), point))[0]
}

// The tops of the pockets, in the report's order.
pub fn Model.tops(self, up: Up, sign: Int, stuck: [Int]) -> List<Int> {
  tops = stuck.map(start => @top_over(up, sign, start))
  Set.of(tops).keys().sorted_by(top => (-sign * height(@casting, up, top), top))
}

fn Model.pockets(self, up: Up, sign: Int, stuck: [Int]) -> List<Line> {
  tops = stuck.map(start => @top_over(up, sign, start))
  @tops(up, sign, stuck).map(top => {
    segments = @casting.segments.filter(segment => segment.from == top or segment.to == top)
    var line = "  at {@name(top)} (in {segments.map(segment => segment.name).join(", ")})"
    var lead = ", reaching back to "
    for index, point in stuck {
      if tops[index] == top and point != top {
        line.add("{lead}{@name(point)}")
        lead = ", "
      }
    }

    exactly(line)
  })
}

fn Model.name(self, point: Int) -> Text { @casting.points[point].name }

fn Model.pour_height(self, point: Int) -> Int { height(@casting, @casting.pour, point) }

// A difference in height, in words. No two drawn heights are within 0.1 mm of each other.
fn Model.distance(self, rise: Int) -> Text {
  up = @casting.pour
  length = (F64(up.x).powi(2) + F64(up.y).powi(2) + F64(up.z).powi(2)).sqrt()
  "{(F64(rise) / 1e6 / length).to_fixed(1).trim_suffix(".0")} mm"
}

fn Model.unfilled(self, segment: Segment) -> Line? {
  if segment.role is :rod { return none }
  if @fills(segment) { return @high_side(segment) }

  is_to_higher = @pour_height(segment.to) > @pour_height(segment.from)
  (top, bottom) = if is_to_higher { (segment.to, segment.from) } else { (segment.from, segment.to) }
  highest = cups_of(@casting).map(cup => @pour_height(cup)).max() else panic("a plan has a cup")
  excess = @pour_height(top) - (@levels[bottom] else highest)
  if excess > 0 {
    exactly("  {segment.name}: its end at {@name(top)} is {@distance(excess)} above the cup")
  } else {
    exactly("  {segment.name}: no path from the cup gets there without rising above it")
  }
}

fn Model.high_side(self, section: Segment) -> Line? {
  length = @up_length()
  middle = F64(@pour_height(section.from) + @pour_height(section.to)) / 2.0
  side = middle + F64(section.thickness.units) / 2.0 * length
  excess = (side - F64(try @levels[section.to])) / length / 1000.0
  if section.role is not :piece or excess <= 0.0 { return none }

  distance = if excess < 0.1 { "less than 0.1" } else { excess.to_fixed(1).trim_suffix(".0") }
  exactly("  {section.name}: its side is {distance} mm above the cup")
}

fn Model.spill(self, point: Int) -> Line? {
  depth = (try @levels[point]) - @pour_height(point)
  if @casting.points[point].opening is not some(:cup | :vent) or depth == 0 { return none }
  exactly("  at {@name(point)}, {@distance(depth)} below the cup")
}

fn Model.is_cut_off(self, section: Segment) -> Bool {
  best = max(@thickest_supply(section.from, none), @thickest_supply(section.to, none))
  section.role is :piece and best * 1000 < @casting.ratio.units * section.thickness.units
}

fn Model.cut_off(self, section: Segment) -> Line? {
  if not @is_cut_off(section) { return none }

  needed = Amount.units((@casting.ratio.units * section.thickness.units + 999) / 1000)
  need = "  {section.name} ({plain(section.thickness)} mm) needs {plain(needed)} mm, but"
  best = max(@thickest_supply(section.from, section), @thickest_supply(section.to, section))
  if best == 0 {
    return exactly("{need} no path of metal leads to a reservoir")
  }

  narrows = "{need} its best path narrows to {plain(Amount.units(best))} mm"
  Line { choices: @necks(section).map(neck => "{narrows} at {@casting.segments[neck].name}") }
}

pub fn Model.needs_feeder(self, section: Segment) -> Bool {
  @is_cut_off(section) or @too_little_head(section) is not none
}

fn Model.too_little_head(self, section: Segment) -> Line? {
  reservoirs = @in_reach(section).map(index => @casting.segments[index])
  if section.role is not :piece or reservoirs.any(reservoir => @serves(reservoir, section)) {
    return none
  }

  highest = try reservoirs.sorted_by(reservoir => -@top(reservoir)).first()
  short = (@top_wanted(section) - F64(@top(highest))) / @up_length() / 1000.0
  distance = if short < 0.1 { "less than 0.1" } else { short.to_fixed(1).trim_suffix(".0") }
  exactly(
    "  {section.name} ({plain(section.thickness)} mm): {highest.name} is {distance} mm too low"
  )
}

fn plain(number: Amount) -> Text { "{F64(number)}" }

fn Model.metal(self) -> List<Line> {
  total = @casting.segments.sum(segment => @nanoliters(segment))
  piece =
    @casting.segments.filter(segment => segment.role is :piece).sum(segment => @nanoliters(segment))
  volumes = [piece, total - piece, total].map(volume => F64(volume) / 1e6)
  sizes = volumes.map(volume => volume.to_fixed(1))
  weights = volumes.map(volume => (volume * F64(@casting.density) / 1000.0).to_fixed(3))

  var lines: List<Line> = [exactly("Metal needed, at {plain(@casting.density)} g/cm3")]
  for row, label in ["piece   ", "channels", "total   "] {
    size = sizes[row].pad_start(sizes[2].size)
    lines.push(exactly("  {label}  {size} cm3  {weights[row].pad_start(weights[2].size)} kg"))
  }

  lines
}

fn Model.nanoliters(self, segment: Segment) -> Int {
  if segment.volume is some(given) { return given.units * 1000 }

  (a, b) = (@casting.points[segment.from].position, @casting.points[segment.to].position)
  length = F64(a.x - b.x).hypot(F64(a.y - b.y)).hypot(F64(a.z - b.z))
  (250.0 * pi * F64(segment.thickness).powi(2) * length).round().to_int() else panic("too large")
}
