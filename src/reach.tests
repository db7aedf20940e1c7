import ./drawing { draw_plans, draw_plans_with_thin_sprues }
import ./helpers { upright }
import ./model { Model }

fn best_in(casting: Plan) -> List<Size?> { best_reservoirs(casting, filling.metal_levels(casting)) }

// A level lump from a to b, which is 60 thick and so needs 48, on a sprue that's too thin for it.
fn lump(more: Str) -> Plan {
  upright("""
    piece lump a b 60
    point mouth 0 0 200 cup
    point a 0 0 0
    point b 70 0 0
    rod sprue mouth a 20
    {more}
    """)
}

fn best_for_lump(casting: Plan) -> Text {
  index = best_in(casting)[0] else return "none"
  casting.segments[index].name
}

// A low reservoir on the lump, and a high one that's linked to it.
fn stack(link: Str, high: Str, top: Str = "90") -> Plan {
  lump("""
    point c 70 0 20
    point d 70 0 50
    point e 70 0 {top}
    reservoir low b c 80
    rod link c d {link}
    reservoir high d e {high}
    """)
}

test "a path runs through other reservoirs, if it and the reservoir keep to the ratio" {
  expect best_for_lump(stack("48", "48")) == "high"
  expect best_for_lump(stack("47.999", "48")) == "low"
  expect best_for_lump(stack("48", "47.999")) == "low"
}

test "a reservoir that stays empty is out of reach, and so is one beyond an empty path" {
  expect best_for_lump(stack("48", "48", top: "200.001")) == "low"

  beyond = "point c 140 0 50\npoint d 140 0 90\nreservoir far c d 48\nrod gate mouth d 5"
  arch = "{beyond}\nrod up b arch 48\nrod down arch c 48\npoint arch 100 0"
  expect best_for_lump(lump("{arch} 200")) == "far"
  expect best_for_lump(lump("{arch} 200.001")) == "none"
}

test "a section draws from both of its ends, even if it's too thin to be its own path" {
  (west, east, best) = each((30, 31, "east"), (31, 30, "west"), (30, 30, "west"))
  casting = lump("""
    point c 0 9 {west}
    point d 70 9 {east}
    reservoir west a c 72
    reservoir east d b 72
    """)

  expect best_for_lump(Plan { ..casting, ratio: each(0.8, 1.2) }) == best
}

test "a segment at a cup is better than a higher reservoir" {
  more = "point c 70 0 150\nreservoir tall b c 48\npoint lip 70 9 5 cup\nrod collar lip b"
  expect best_for_lump(lump("{more} 48")) == "collar"
  expect best_for_lump(lump("{more} 47.999")) == "tall"
}

test "the best reservoir in reach is the one that a slow search finds" (seed: u64) {
  for casting in draw_plans(seed, 5) + draw_plans_with_thin_sprues(seed, 10) {
    slow = Model(casting)
    for index, found in best_in(casting) {
      in_reach = slow.in_reach(casting.segments[index])
      at_cups = in_reach.filter(other => slow.is_at_cup(casting.segments[other]))
      rivals = if at_cups.is_empty() { in_reach } else { at_cups }
      highest = rivals.map(other => slow.top(casting.segments[other])).max()
      expect (found else -1)
        == (rivals.first_where(other => slow.top(casting.segments[other]) == highest) else -1)
    }
  }
}
