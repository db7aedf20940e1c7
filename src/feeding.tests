import ./helpers { Sketch, bust, reached_from, upright }
import ./necks { cut_off_in, necks_of }

pub fn supply_of(casting: Plan) -> Supply { whole_supply(casting, filling.metal_levels(casting)) }

test "exactly the ratio is enough" {
  expect cut_off_in(bust("40")) == []
  expect cut_off_in(bust("39.999")) == ["head at neck"]
}

test "the thickness that's needed isn't rounded down" {
  casting = Plan { ..bust("16.65"), ratio: 0.333 }
  thin = Segment { ..casting.segments[2], thickness: 0.001 }
  expect thickness_needed(casting, casting.segments[2]) == 16.65
  expect thickness_needed(casting, thin) == 0.001
}

test "one thick path is enough, from either end, but thin ones don't add up" {
  around = "point bend 50 0 30\nrod a collar bend 45\nrod b bend crown"
  expect cut_off_in(bust("10", "{around} 40")) == []
  expect cut_off_in(bust("30", "{around} 35")) == ["head at b"]
}

test "a reservoir has to be thick enough itself" {
  expect cut_off_in(bust("10", "point bulb 50 0 30\nreservoir bob crown bulb 40")) == []
  expect cut_off_in(bust("10", "point bulb 50 0 90\nreservoir bob crown bulb 39"))
    == ["head at bob"]
  expect cut_off_in(bust("10", "point bulb 50 0 30\nrod bob crown bulb 90")) == ["head at neck"]
}

test "a reservoir or a path that stays empty feeds nothing" {
  expect cut_off_in(bust("10", "point bulb 50 0 101\nreservoir bob crown bulb 90"))
    == ["head at neck"]
  arch = "point arch 50 0 101\nrod a collar arch 50\nrod b arch crown 50"
  expect cut_off_in(bust("10", arch)) == ["head at neck"]
  expect cut_off_in(bust("40", "point a 9 0 0\npoint b 9 0 9\npiece loose a b 5"))
    == ["loose has no path"]
}

test "a gradual taper is judged against the section, and not step by step" {
  more = "point tail 0 0 -50\npiece bun crown tail 60"
  expect cut_off_in(bust("42", more)) == ["bun at neck"]
}

test "a ratio above 1 asks for a path that's thicker than the section" {
  expect cut_off_in(Plan { ..bust("50"), ratio: 1.2 }) == ["head at neck"]
  expect cut_off_in(Plan { ..bust("50"), ratio: 1.201 }) == ["neck at sprue", "head at neck"]
}

test "a section at the cup is its own reservoir, which a ratio above 1 finds too thin" {
  casting = upright("point mouth 0 0 100 cup\npoint base 0 0 0\npiece post mouth base 20")
  expect cut_off_in(Plan { ..casting, ratio: 1 }) == []
  expect cut_off_in(Plan { ..casting, ratio: 1.2 }) == ["post at post"]
}

test "a section is cut off just where a slow search says" (sketch: Sketch) {
  casting = sketch.plan()
  levels = filling.metal_levels(casting)
  found = cut_off(casting, supply_of(casting))
  blamed = necks_of(casting)
  for index, bar in sketch.bars {
    will_do = sketch.bars.map(other => {
      other.gauge * 4 >= bar.gauge * sketch.ratio
        and levels[other.from] is not none
        and levels[other.to] is not none
    })

    reached = reached_from(casting, bar.from, (via, _, _) => will_do[via])
      + reached_from(casting, bar.to, (via, _, _) => will_do[via])

    var has_supply = false
    for at, other in sketch.bars {
      ends = [other.from, other.to]
      holds_spare = other.role is :reservoir or ends.any(end => casting.points[end].opening == :cup)
      if will_do[at] and holds_spare and ends.any(end => reached.has(end)) { has_supply = true }
    }

    expect found.has(index) == (bar.role is :piece and not has_supply)
    if found.has(index) and blamed[index] is some(neck) {
      expect sketch.bars[neck].gauge * 4 < bar.gauge * sketch.ratio
    }
  }
}
