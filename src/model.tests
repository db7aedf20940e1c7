// Slow, plain answers to what the checker works out, written from SPEC.md and NOTES.md. They
// mustn't call the real code, or a slip there would be in both.
import ./helpers { reached_from }
import ./plan { Plan, Segment, Up }

pub type Model { casting: Plan, gets_metal: List<Bool>, supply: List<Int> }

pub fn Model.new(casting: Plan) -> Model {
  cups = points_of(casting).filter(point => casting.points[point].opening == :cup)
  level = cup_level(casting)
  wet = cups.flat_map(cup => {
    reached_from(casting, cup, (_, _, to) => height(casting, casting.pour, to) <= level)
  })

  var model = Model {
    casting,
    gets_metal: points_of(casting).map(point => wet.has(point)),
    supply: [],
  }

  model.supply = points_of(casting).map(point => model.thickest_supply(point))
  model
}

fn points_of(casting: Plan) -> List<Int> { List.filled_by(casting.points.size, point => point) }

fn height(casting: Plan, up: Up, point: Int) -> Int {
  at = casting.points[point].position
  at.x.units * up.x.units + at.y.units * up.y.units + at.z.units * up.z.units
}

fn cup_level(casting: Plan) -> Int {
  cups = points_of(casting).filter(point => casting.points[point].opening == :cup)
  cups.map(cup => height(casting, casting.pour, cup)).max() else panic("a plan has a cup")
}

fn Model.fills(self, segment: Segment) -> Bool {
  @gets_metal[segment.from] and @gets_metal[segment.to]
}

fn Model.is_reservoir(self, segment: Segment) -> Bool {
  segment.role is :reservoir
    or [segment.from, segment.to].any(end => @casting.points[end].opening == :cup)
}

fn Model.carries(self, segment: Segment, width: Int) -> Bool {
  @fills(segment) and segment.thickness.units >= width
}

// The most that a path from `point` to a reservoir can be thick all along, or 0 if there's no path.
fn Model.thickest_supply(self, point: Int) -> Int {
  widths = Set.of(@casting.segments.map(segment => Int(segment.thickness.units))).keys()
  widths
      .filter(width => {
        reached =
          reached_from(@casting, point, (via, _, _) => @carries(@casting.segments[via], width))
        @casting.segments.any(segment => {
          @is_reservoir(segment) and @carries(segment, width) and reached.has(segment.from)
        })
      })
      .max()
    else 0
}

// The segments that may be blamed for holding `section` back. Each is just as thick as the best
// path, can be reached by such a path, and is a reservoir or has a thicker supply at its far end.
pub fn Model.necks(self, section: Segment) -> List<Int> {
  best = max(@supply[section.from], @supply[section.to])
  var necks = List<Int>()
  for index, neck in @casting.segments {
    if neck.thickness.units != best or not @fills(neck) { continue }

    reached = [section.from, section.to].flat_map(end => {
      reached_from(
        @casting,
        end,
        (via, _, _) => via != index and @carries(@casting.segments[via], best),
      )
    })

    for (near, far) in [(neck.from, neck.to), (neck.to, neck.from)] {
      if reached.has(near) and (@is_reservoir(neck) or @supply[far] > best) {
        necks.push_unique(index)
      }
    }
  }

  necks
}
