import ./drawing { draw_plans, draw_plans_to_mend, draw_plans_with_thin_sprues }
import ./helpers { Sketch, reached_from, upright }
import ./model { Model }
import ./necks

fn supply_of(casting: Plan) -> Supply { whole_supply(casting, filling.metal_levels(casting)) }

// The neck that each segment would be given, if it were cut off.
fn necks_of(casting: Plan) -> List<Size?> {
  levels = filling.metal_levels(casting)
  necks.find_necks(casting, levels, supply_of(casting), indexes(casting.segments.size))
}

// Each section that's cut off, with the neck that's to blame.
fn cut_off_in(casting: Plan) -> List<Text> {
  blamed = necks_of(casting)
  cut_off(casting, supply_of(casting)).map(index => {
    section = casting.segments[index]
    neck = blamed[index] else return "{section.name} has no path"
    "{section.name} at {casting.segments[neck].name}"
  })
}

// A head that's 50 thick, and so needs 40, hangs by its neck from the sprue.
fn bust(neck: Str, more: Str = "") -> Plan {
  upright("""
    point mouth 0 0 100 cup
    point collar 0 0 60
    point chin 0 0 40
    point crown 0 0 0
    rod sprue mouth collar 60
    piece neck collar chin {neck}
    piece head chin crown 50
    {more}
    """)
}

test "exactly the ratio is enough" {
  expect cut_off_in(bust("40")) == []
  expect cut_off_in(bust("39.999")) == ["head at neck"]
}

test "the thickness that's needed isn't rounded down" {
  casting = Plan { ..bust("16.65"), ratio: 0.333 }
  thin = Segment { ..casting.segments[2], thickness: 0.001 }
  expect thickness_needed(casting, casting.segments[2]) == 16.65
  expect thickness_needed(casting, thin) == 0.001
}

test "one thick path is enough, from either end, but thin ones don't add up" {
  around = "point bend 50 0 30\nrod a collar bend 45\nrod b bend crown"
  expect cut_off_in(bust("10", "{around} 40")) == []
  expect cut_off_in(bust("30", "{around} 35")) == ["head at b"]
}

test "a reservoir has to be thick enough itself" {
  expect cut_off_in(bust("10", "point bulb 50 0 30\nreservoir bob crown bulb 40")) == []
  expect cut_off_in(bust("10", "point bulb 50 0 90\nreservoir bob crown bulb 39"))
    == ["head at bob"]
  expect cut_off_in(bust("10", "point bulb 50 0 30\nrod bob crown bulb 90")) == ["head at neck"]
}

test "a reservoir is blamed only if it rises the section's thickness above it" {
  bob = "reservoir bob crown bulb 39\npoint bulb 50 0"
  expect cut_off_in(bust("10", "{bob} {each("30", "89.999")}")) == ["head at neck"]
  expect cut_off_in(bust("10", "{bob} 90")) == ["head at bob"]
  expect cut_off_in(bust("10", "{bob} 30 cup")) == ["head at bob"]
}

// The way to a high reservoir is through a low one, and then along two rods.
fn beyond_low(low: Str, first: Str, second: Str) -> Plan {
  bust(
    "10",
    """
      point a 50 0 0
      point b 60 0 0
      point c 70 0 0
      point d 70 0 90
      reservoir high c d 45
      rod second b c {second}
      rod first a b {first}
      reservoir low crown a {low}
      """,
  )
}

test "the best path may run through a lower reservoir, which may be its neck" {
  expect cut_off_in(beyond_low("39", "20", "30")) == ["head at first"]
  expect cut_off_in(beyond_low("19", "20", "30")) == ["head at low"]
  expect cut_off_in(beyond_low("39", "9", "30")) == ["head at neck"]
}

test "of equal necks beyond a lower reservoir, the nearest to the high one is blamed" {
  expect cut_off_in(beyond_low(each("20", "39"), "20", "20")) == ["head at second"]
}

test "the best path ends at the first reservoir that's high enough" {
  casting = bust(
    "10",
    """
      point a 50 0 0
      point b 60 0 0
      point c 60 0 90
      point d 70 0 0
      point e 70 0 99
      reservoir higher d e 45
      rod onward b d 20
      reservoir high b c 45
      rod link crown b 20
      reservoir low crown a 39
      """,
  )

  expect cut_off_in(casting) == ["head at link"]
}

test "a reservoir or a path that stays empty feeds nothing" {
  expect cut_off_in(bust("10", "point bulb 50 0 101\nreservoir bob crown bulb 90"))
    == ["head at neck"]
  arch = "point arch 50 0 101\nrod a collar arch 50\nrod b arch crown 50"
  expect cut_off_in(bust("10", arch)) == ["head at neck"]
  expect cut_off_in(bust("40", "point a 9 0 0\npoint b 9 0 9\npiece loose a b 5"))
    == ["loose has no path"]
}

test "a gradual taper is judged against the section, and not step by step" {
  more = "point tail 0 0 -50\npiece bun crown tail 60"
  expect cut_off_in(bust("42", more)) == ["bun at neck"]
}

test "a ratio above 1 asks for a path that's thicker than the section" {
  expect cut_off_in(Plan { ..bust("50"), ratio: 1.2 }) == ["head at neck"]
  expect cut_off_in(Plan { ..bust("50"), ratio: 1.201 }) == ["neck at sprue", "head at neck"]
}

// A thigh that's 20 thick hangs from a sprue that's 80 thick.
fn leg(more: Str) -> Plan {
  upright("""
    point mouth 0 0 100 cup
    point a 0 0 60
    point b 0 0 40
    point c 0 0 20
    rod sprue mouth a 80
    piece thigh a b 20
    {more}
    """)
}

test "a section isn't its own neck, whichever way round it's written" {
  casting = Plan { ..leg("piece shin {each("b c", "c b")} 20"), ratio: 1.2 }
  expect cut_off_in(casting) == ["shin at thigh"]
}

test "a thin segment isn't blamed if there's a thicker way around it" {
  expect cut_off_in(leg("""
    point bend 30 0 30
    point toe 0 0 0
    piece shin b c 20
    rod out b bend 50
    rod back bend c 50
    piece foot c toe 50
    """))
    == ["foot at thigh"]
}

test "of equal necks in a row, the one nearest the reservoir is blamed" {
  expect cut_off_in(leg("piece shin b c 20\npoint toe 0 0 0\npiece foot c toe 50"))
    == ["foot at thigh"]
}

test "of equal necks at its two ends, the same one is blamed either way round" {
  expect cut_off_in(leg("rod gate a c 20\npiece calf {each("b c", "c b")} 50")) == ["calf at thigh"]
}

test "a section at the cup is its own reservoir, which a ratio above 1 finds too thin" {
  casting = upright("point mouth 0 0 100 cup\npoint base 0 0 0\npiece post mouth base 20")
  expect cut_off_in(Plan { ..casting, ratio: 1 }) == []
  expect cut_off_in(Plan { ..casting, ratio: 1.2 }) == ["post at post"]
}

fn drawn(seed: u64) -> List<Plan> {
  draw_plans(seed, 10) + draw_plans_with_thin_sprues(seed, 3) + draw_plans_to_mend(seed, 3)
}

test "the neck that's blamed is one that holds the section back" (seed: u64) {
  for casting in drawn(seed) {
    slow = Model(casting)
    blamed = necks_of(casting)
    for index, section in casting.segments {
      if blamed[index] is some(neck) {
        expect slow.necks(section).has(neck)
      } else {
        expect slow.necks(section) == []
      }
    }
  }
}

test "the neck that's blamed doesn't depend on which way round segments are written" (seed: u64) {
  for casting in drawn(seed) {
    turned =
      casting.segments.map(section => Segment { ..section, from: section.to, to: section.from })
    expect necks_of(Plan { ..casting, segments: turned }) == necks_of(casting)
  }
}

test "a section is cut off just where a slow search says" (sketch: Sketch) {
  casting = sketch.plan()
  levels = filling.metal_levels(casting)
  found = cut_off(casting, supply_of(casting))
  blamed = necks_of(casting)
  for index, bar in sketch.bars {
    will_do = sketch.bars.map(other => {
      other.gauge * 4 >= bar.gauge * sketch.ratio
        and levels[other.from] is not none
        and levels[other.to] is not none
    })

    reached = reached_from(casting, bar.from, (via, _, _) => will_do[via])
      + reached_from(casting, bar.to, (via, _, _) => will_do[via])

    var has_supply = false
    for at, other in sketch.bars {
      ends = [other.from, other.to]
      holds_spare = other.role is :reservoir or ends.any(end => casting.points[end].opening == :cup)
      if will_do[at] and holds_spare and ends.any(end => reached.has(end)) { has_supply = true }
    }

    expect found.has(index) == (bar.role is :piece and not has_supply)
    if found.has(index) and blamed[index] is some(neck) {
      expect sketch.bars[neck].gauge * 4 < bar.gauge * sketch.ratio
    }
  }
}
