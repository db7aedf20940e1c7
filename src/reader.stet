// Reads a plan from its text, which has one statement on each line. README.md has the format.
import ./plan {
  Amount, Coordinate, Opening, Plan, Point, Positive, Role, Segment, Up, Vector,
  usual_vent_thickness,
}

part proofs/reader

// The first thing found wrong with a plan. It has no line if something is missing altogether.
pub data BadPlan { line: Int?, message: Text }

const bronze_density: Positive = 8.8

// A segment as it's written, since it may name points that come later.
data WrittenSegment {
  line: Int,
  role: Role,
  from: Text,
  to: Text,
  thickness: Positive,
  volume: Positive?,
}

// The point that a setting names, which may come later too.
data WrittenPoint { line: Int, name: Text }

type Draft {
  line: Int = 0,
  points: List<Point> = [],
  point_lines: List<Int> = [],
  point_indexes: Map<Text, Size> = Map(),
  point_names_by_position: Map<Vector, Text> = Map(),
  segments: Map<Text, WrittenSegment> = Map(),
  pour: Up? = none,
  melt_out: Up? = none,
  ratio: Positive? = none,
  density: Positive? = none,
  vent_thickness: Positive? = none,
  vents_to: WrittenPoint? = none,
  settings_seen: Set<Text> = Set(),
}
  claim every name, index in @point_indexes { index < @points.size and @points[index].name == name }
  claim every point in @points {
    @point_indexes.has(point.name) and @point_names_by_position.has(point.position)
  }
  claim @points.all_distinct(point => point.name) and @points.all_distinct(point => point.position)
  claim every _, written in @segments { written.from != written.to }

pub spec fn words_of(line: [u8]) -> List<List<u8>> { line.cut('#').0.word_list() }

pub spec fn is_segment_statement(words: [[u8]]) -> Bool {
  words.size > 0 and (words[0] == "piece" or words[0] == "rod" or words[0] == "reservoir")
}

pub spec fn segment_statements(lines: [Str]) -> List<List<List<u8>>> {
  lines.map(line => words_of(line)).filter(words => is_segment_statement(words))
}

pub spec fn spells(word: [u8], number: Amount) -> Bool {
  any text: Text { text == word and Amount.read(text) == number }
}

// Whether `words` are the statement of a segment with just this role, name, ends and size.
pub spec fn states(
  words: [[u8]],
  role: Role,
  name: Str,
  from: Str,
  to: Str,
  thickness: Positive,
  volume: Positive?,
) -> Bool {
  words.size == (if volume is none { 5 } else { 7 })
    and words[0] == role.name
    and words[1] == name
    and words[2] == from
    and words[3] == to
    and spells(words[4], thickness)
    and if volume is some(given) { spells(words[6], given) }
}

// The plan has one segment for each of `statements`, as it's written there, and no others.
pub spec fn has_segments(plan: Plan, statements: [[[u8]]]) -> Bool {
  plan.segments.size == statements.size and every index, segment in plan.segments {
    states(
      statements[index],
      segment.role,
      segment.name,
      plan.points[segment.from].name,
      plan.points[segment.to].name,
      segment.thickness,
      segment.volume,
    )
  }
}

// No two segments run between the same two places, in either direction.
pub spec fn has_each_stretch_once(plan: Plan) -> Bool {
  every i, one in plan.segments {
    every j, other in plan.segments {
      (a, b) = (plan.points[one.from].position, plan.points[one.to].position)
      (c, d) = (plan.points[other.from].position, plan.points[other.to].position)
      a != b and if (a == c and b == d) or (a == d and b == c) { i == j }
    }
  }
}

pub fn read_plan(text: Str) -> Plan {
  // The list that's checked and weighed is the list that was written, and has no wax in it twice.
  claim if succeeds { has_segments(result, segment_statements(text.lines())) }
  claim if succeeds { has_each_stretch_once(result) }

  // A name in the report can only mean one point, or one segment.
  claim if succeeds { result.points.all_distinct(point => point.name) }
  claim if succeeds { result.segments.all_distinct(segment => segment.name) }

  var draft = Draft {}
  for index, line in text.lines() {
    invariant are_written(draft.segments, segment_statements(text.lines()[..index]))

    draft.line = index + 1
    (statement, comment) = line.cut('#')
    if comment is some(note) and has_line_break(note.trim_end()) {
      fail draft.mistake("a comment has a line ending that isn't LF or CR LF")
    }

    draft.add_statement(statement.words().list())
  }

  draft.finish()
}

// An editor may start a new line at any of these, so what follows one wouldn't look like a comment.
fn has_line_break(text: Str) -> Bool {
  ["\r", "\u{b}", "\u{c}", "\u{85}", "\u{2028}", "\u{2029}"].any(ending => text.contains(ending))
}

fn Draft.mistake(self, message: Str) -> BadPlan { BadPlan { line: @line, message } }

fn Draft.add_statement(edit self, words: [Str]) {
  claim if succeeds {
    if is_segment_statement(words.map(word => word.bytes)) {
      is_added(old @segments, @segments, words.map(word => word.bytes))
    } else {
      identical(@segments, old @segments)
    }
  }

  keyword = words.first() else return
  rest = words[1..]
  if keyword == "point" { return @add_point(rest) }
  if Role.from_name(keyword) is some(role) { return @add_segment(role, rest) }

  match keyword {
    "pour" => @pour = @read_up(keyword, rest)
    "melt-out" => @melt_out = @read_up(keyword, rest)
    "ratio" => @ratio = @read_setting(keyword, rest)
    "density" => @density = @read_setting(keyword, rest)
    "vent-thickness" => @vent_thickness = @read_setting(keyword, rest)
    "vents-to" => @vents_to = @read_point_setting(keyword, rest)
    else => {
      keywords =
        "point, piece, rod, reservoir, pour, melt-out, vent-thickness, vents-to, ratio or density"
      fail @mistake("expected {keywords}, but found '{keyword}'")
    }
  }

  if @settings_seen.has(keyword) { fail @mistake("{keyword} is given twice") }
  @settings_seen.add(keyword)
}

fn Draft.add_point(edit self, words: [Str]) {
  usage = "expected 'point NAME X Y Z', which may end with cup, vent or drain"
  opening: Opening? = match words {
    [_, _, _, _] => none
    [_, _, _, _, word] => some(Opening.from_name(word) else fail @mistake(usage))
    else => fail @mistake(usage)
  }

  name = @read_name(words[0])
  position = @read_vector(words[1], words[2], words[3])
  if @point_indexes.has(name) { fail @mistake("there's already a point named '{name}'") }

  // With two names for one place, the same stretch of wax could be listed twice.
  if @point_names_by_position.get(position) is some(other) {
    fail @mistake("'{name}' is in the same place as '{other}'")
  }

  @point_indexes[name] = @points.size
  @point_names_by_position[position] = name
  @point_lines.push(@line)
  @points.push(Point { name, position, opening })
}

fn Draft.add_segment(edit self, role: Role, words: [Str]) {
  volume: Positive? = match words {
    [_, _, _, _] => none
    [_, _, _, _, "volume", word] => @read_positive("a volume", word)
    else => {
      fail @mistake(
        "expected '{role.name} NAME POINT POINT THICKNESS', and then 'volume CM3' or nothing"
      )
    }
  }

  name = @read_name(words[0])
  thickness = @read_positive("a thickness", words[3])
  if @segments.has(name) { fail @mistake("there's already a segment named '{name}'") }
  if words[1] == words[2] { fail @mistake("'{name}' joins '{words[1]}' to itself") }

  @segments[name] = WrittenSegment {
    line: @line,
    role,
    from: words[1],
    to: words[2],
    thickness,
    volume,
  }
}

fn Draft.read_name(self, word: Str) -> Text {
  if word.char_list().any(char => char.is_unsafe_to_print()) {
    fail @mistake("a name can't have control characters")
  }

  word
}

table axis(word: Str) -> Vector? {
  "+x" or "x" => Vector { x: 1, y: 0, z: 0 }
  "+y" or "y" => Vector { x: 0, y: 1, z: 0 }
  "+z" or "z" => Vector { x: 0, y: 0, z: 1 }
  "-x"        => Vector { x: -1, y: 0, z: 0 }
  "-y"        => Vector { x: 0, y: -1, z: 0 }
  "-z"        => Vector { x: 0, y: 0, z: -1 }
  else        => none
}

fn Draft.read_up(self, keyword: Str, words: [Str]) -> Up {
  usage = "expected an axis, as in '{keyword} up -z', or a direction, as in '{keyword} up 1 0 2'"
  direction = match words {
    ["up", word] => axis(word) else fail @mistake(usage)
    ["up", x, y, z] => @read_vector(x, y, z)
    else => fail @mistake(usage)
  }

  Up.of(direction) else fail @mistake("0 0 0 isn't a direction")
}

fn Draft.read_setting(self, keyword: Str, words: [Str]) -> Positive {
  [word] = words else fail @mistake("expected '{keyword} NUMBER'")
  @read_positive("the {keyword}", word)
}

fn Draft.read_point_setting(self, keyword: Str, words: [Str]) -> WrittenPoint {
  [name] = words else fail @mistake("expected '{keyword} POINT'")
  WrittenPoint { line: @line, name }
}

fn Draft.read_vector(self, x: Str, y: Str, z: Str) -> Vector {
  Vector { x: @read_coordinate(x), y: @read_coordinate(y), z: @read_coordinate(z) }
}

fn Draft.read_coordinate(self, word: Str) -> Coordinate {
  if Amount.read(word) is some(amount) and Coordinate.of(amount) is some(coordinate) {
    return coordinate
  }

  fail @bad_number("a coordinate", "-100000", word)
}

fn Draft.read_positive(self, what: Str, word: Str) -> Positive {
  if Amount.read(word) is some(amount) and Positive.of(amount) is some(positive) { return positive }
  fail @bad_number(what, "0.001", word)
}

fn Draft.bad_number(self, what: Str, least: Str, word: Str) -> BadPlan {
  @mistake("{what} must be a number from {least} to 100000 with at most 3 decimals, not '{word}'")
}

fn missing(what: Str) -> BadPlan { BadPlan { line: none, message: "the plan has no {what}" } }

fn Draft.finish(self) -> Plan {
  claim if succeeds {
    result.points == @points and are_joined(result.segments, @segments, @points)
  }

  claim if succeeds { has_each_stretch_once(result) }

  segments = @joined_segments()
  vents_to: Size? = if @vents_to is some(written) { @find_cup(written) } else { none }
  @check_points_are_used(segments)
  if not segments.any(segment => segment.role is :piece) { fail missing("piece") }
  if not @points.any(point => point.opening == :cup) {
    fail missing("point that's marked as a cup")
  }

  Plan {
    points: @points,
    segments,
    pour: @pour else fail missing("pouring position, such as 'pour up +z'"),
    melt_out: @melt_out else fail missing("melt-out position, such as 'melt-out up -z'"),
    ratio: @ratio else fail missing("feeding ratio, such as 'ratio 0.8'"),
    density: @density else bronze_density,
    vent_thickness: @vent_thickness else usual_vent_thickness,
    vents_to,
  }
}

// Looks up the ends of each segment. A second segment between two points would be the same stretch
// of wax, and its volume would be counted again.
fn Draft.joined_segments(self) -> List<Segment> {
  claim if succeeds { are_joined(result, @segments, @points) }
  claim if succeeds {
    result.all_distinct(segment => (min(segment.from, segment.to), max(segment.from, segment.to)))
  }

  var segments = List<Segment>(), names_by_ends = Map<(Size, Size), Text>()
  for name, written in @segments {
    from = @find_point(written.from, written.line)
    to = @find_point(written.to, written.line)
    ends = (min(from, to), max(from, to))
    if names_by_ends.get(ends) is some(other) {
      fail BadPlan { line: written.line, message: "'{name}' joins the same points as '{other}'" }
    }

    names_by_ends[ends] = name
    segments.push(Segment {
      name,
      role: written.role,
      from,
      to,
      thickness: written.thickness,
      volume: written.volume,
    })
  }

  segments
}

fn Draft.find_point(self, name: Str, line: Int) -> Size {
  @point_indexes.get(name) else fail BadPlan { line, message: "there's no point named '{name}'" }
}

fn Draft.find_cup(self, written: WrittenPoint) -> Size {
  point = @find_point(written.name, written.line)
  if @points[point].opening != :cup {
    fail BadPlan { line: written.line, message: "'{written.name}' isn't marked as a cup" }
  }

  point
}

fn Draft.check_points_are_used(self, segments: [Segment]) {
  var is_used = List.filled(@points.size, false)
  for segment in segments {
    is_used[segment.from] = true
    is_used[segment.to] = true
  }

  if is_used.find(false) is some(index) {
    fail BadPlan {
      line: @point_lines[index],
      message: "no segment ends at '{@points[index].name}'",
    }
  }
}
