import ./helpers { Sketch, reached_from, upright }

fn feeding_of(casting: Plan) -> Feeding { trace_feeding(casting, filling.metal_routes(casting)) }

// Each section that's cut off, with the neck that's to blame.
fn cut_off(casting: Plan) -> List<Text> {
  feeding = feeding_of(casting)
  feeding.cut_off.map(index => {
    section = casting.segments[index]
    neck = feeding.neck(section) else return "{section.name} has no path"
    "{section.name} at {casting.segments[neck].name}"
  })
}

// A head that's 50 thick, and so needs 40, hangs by its neck from the sprue.
fn bust(neck: Str, more: Str = "") -> Plan {
  upright("""
    point mouth 0 0 100 cup
    point collar 0 0 60
    point chin 0 0 40
    point crown 0 0 0
    rod sprue mouth collar 60
    piece neck collar chin {neck}
    piece head chin crown 50
    {more}
    """)
}

test "exactly the ratio is enough" {
  expect cut_off(bust("40")) == []
  expect cut_off(bust("39.999")) == ["head at neck"]
}

test "the thickness that's needed isn't rounded down" {
  casting = Plan { ..bust("16.65"), ratio: 0.333 }
  thin = Segment { ..casting.segments[2], thickness: 0.001 }
  expect thickness_needed(casting, casting.segments[2]) == 16.65
  expect thickness_needed(casting, thin) == 0.001
}

test "one thick path is enough, from either end, but thin ones don't add up" {
  around = "point bend 50 0 30\nrod a collar bend 45\nrod b bend crown"
  expect cut_off(bust("10", "{around} 40")) == []
  expect cut_off(bust("30", "{around} 35")) == ["head at b"]
}

test "a reservoir has to be thick enough itself" {
  expect cut_off(bust("10", "point bulb 50 0 30\nreservoir bob crown bulb 40")) == []
  expect cut_off(bust("10", "point bulb 50 0 30\nreservoir bob crown bulb 39")) == ["head at bob"]
  expect cut_off(bust("10", "point bulb 50 0 30\nrod bob crown bulb 90")) == ["head at neck"]
}

test "a reservoir or a path that stays empty feeds nothing" {
  expect cut_off(bust("10", "point bulb 50 0 101\nreservoir bob crown bulb 90")) == ["head at neck"]
  arch = "point arch 50 0 101\nrod a collar arch 50\nrod b arch crown 50"
  expect cut_off(bust("10", arch)) == ["head at neck"]
  expect cut_off(bust("40", "point a 9 0 0\npoint b 9 0 9\npiece loose a b 5"))
    == ["loose has no path"]
}

test "a gradual taper is judged against the section, and not step by step" {
  more = "point tail 0 0 -50\npiece bun crown tail 60"
  expect cut_off(bust("42", more)) == ["bun at neck"]
}

test "a ratio above 1 asks for a path that's thicker than the section" {
  expect cut_off(Plan { ..bust("50"), ratio: 1.2 }) == ["head at neck"]
  expect cut_off(Plan { ..bust("50"), ratio: 1.201 }) == ["neck at sprue", "head at neck"]
}

test "a section is cut off just where a slow search says" (sketch: Sketch) {
  casting = sketch.plan()
  metal = filling.metal_routes(casting)
  feeding = feeding_of(casting)
  for index, bar in sketch.bars {
    will_do = sketch.bars.map(other => {
      other.gauge * 4 >= bar.gauge * sketch.ratio
        and metal[other.from].exists()
        and metal[other.to].exists()
    })

    reached = reached_from(casting, bar.from, (via, _, _) => will_do[via])
      + reached_from(casting, bar.to, (via, _, _) => will_do[via])

    var has_supply = false
    for at, other in sketch.bars {
      ends = [other.from, other.to]
      holds_spare = other.role is :reservoir or ends.any(end => casting.points[end].opening == :cup)
      if will_do[at] and holds_spare and ends.any(end => reached.has(end)) { has_supply = true }
    }

    expect feeding.cut_off.has(index) == (bar.role is :piece and not has_supply)
    if feeding.cut_off.has(index) and feeding.neck(casting.segments[index]) is some(neck) {
      expect sketch.bars[neck].gauge * 4 < bar.gauge * sketch.ratio
    }
  }
}
