import ./drawing { draw_plans, draw_plans_to_mend, draw_plans_with_thin_sprues }
import ./feeding { cut_off, supply_of }
import ./helpers { bust, upright }
import ./model { Model }

// The neck that each segment would be given, if it were cut off.
pub fn necks_of(casting: Plan) -> List<Size?> {
  levels = filling.metal_levels(casting)
  find_necks(casting, levels, supply_of(casting), indexes(casting.segments.size))
}

// Each section that's cut off, with the neck that's to blame.
pub fn cut_off_in(casting: Plan) -> List<Text> {
  blamed = necks_of(casting)
  cut_off(casting, supply_of(casting)).map(index => {
    section = casting.segments[index]
    neck = blamed[index] else return "{section.name} has no path"
    "{section.name} at {casting.segments[neck].name}"
  })
}

test "a reservoir is blamed only if it rises the section's thickness above it" {
  bob = "reservoir bob crown bulb 39\npoint bulb 50 0"
  expect cut_off_in(bust("10", "{bob} {each("30", "89.999")}")) == ["head at neck"]
  expect cut_off_in(bust("10", "{bob} 90")) == ["head at bob"]
  expect cut_off_in(bust("10", "{bob} 30 cup")) == ["head at bob"]
}

// A thigh that's 20 thick hangs from a sprue that's 80 thick.
fn leg(more: Str) -> Plan {
  upright("""
    point mouth 0 0 100 cup
    point a 0 0 60
    point b 0 0 40
    point c 0 0 20
    rod sprue mouth a 80
    piece thigh a b 20
    {more}
    """)
}

test "a section isn't its own neck, whichever way round it's written" {
  casting = Plan { ..leg("piece shin {each("b c", "c b")} 20"), ratio: 1.2 }
  expect cut_off_in(casting) == ["shin at thigh"]
}

test "a thin segment isn't blamed if there's a thicker way around it" {
  expect cut_off_in(leg("""
    point bend 30 0 30
    point toe 0 0 0
    piece shin b c 20
    rod out b bend 50
    rod back bend c 50
    piece foot c toe 50
    """))
    == ["foot at thigh"]
}

test "of equal necks in a row, the one nearest the reservoir is blamed" {
  expect cut_off_in(leg("piece shin b c 20\npoint toe 0 0 0\npiece foot c toe 50"))
    == ["foot at thigh"]
}

test "of equal necks at its two ends, the same one is blamed either way round" {
  expect cut_off_in(leg("rod gate a c 20\npiece calf {each("b c", "c b")} 50")) == ["calf at thigh"]
}

fn drawn(seed: u64) -> List<Plan> {
  draw_plans(seed, 10) + draw_plans_with_thin_sprues(seed, 3) + draw_plans_to_mend(seed, 3)
}

test "the neck that's blamed is one that holds the section back" (seed: u64) {
  for casting in drawn(seed) {
    slow = Model(casting)
    blamed = necks_of(casting)
    for index, section in casting.segments {
      if blamed[index] is some(neck) {
        expect slow.necks(section).has(neck)
      } else {
        expect slow.necks(section) == []
      }
    }
  }
}

test "the neck that's blamed doesn't depend on which way round segments are written" (seed: u64) {
  for casting in drawn(seed) {
    turned =
      casting.segments.map(section => Segment { ..section, from: section.to, to: section.from })
    expect necks_of(Plan { ..casting, segments: turned }) == necks_of(casting)
  }
}
