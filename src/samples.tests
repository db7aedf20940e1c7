// The texts of plans, and parts of plans, that several tests of the command start from.

pub fn settings(pour: Str = "+z", melt_out: Str = "-z", ratio: Str = "0.8") -> Text {
  "pour up {pour}\nmelt-out up {melt_out}\nratio {ratio}"
}

// A sound plan.
pub const post = """
  {settings()}
  point mouth 0 0 150 cup
  point top 0 0 100
  point base 0 0 0
  rod sprue mouth top 30
  piece post top base 20
  """

pub const post_report = """
  Metal needed, at 8.8 g/cm3
    piece     31.4 cm3  0.276 kg
    channels  35.3 cm3  0.311 kg
    total     66.8 cm3  0.587 kg

  No trouble found.

  """

// Added to the post, this traps air and wax.
pub const raised_arm = """
  point elbow 30 0 20
  point hand 30 0 60
  piece upper-arm base elbow 10
  piece forearm elbow hand 8
  """

// A thick sprue, from a cup at 100 down to `base`.
pub const bare_sprue = """
  point cup 0 0 100 cup
  point base 0 0 0
  rod sprue cup base 30
  """

// The hand traps air and wax.
pub const one_arm = """
  {settings()}
  {bare_sprue}
  point hand 30 0 60
  piece arm base hand 8
  """

// The settings, a cup, and the two ends of a level lump.
pub fn lump_points(cup: Int = 200, ends: Int = 0) -> Text {
  """
    {settings()}
    point cup 0 0 {cup} cup
    point a 0 0 {ends}
    point b 70 0 {ends}
    """
}

// The lump is 60 thick, so it needs a path of 48.
pub fn lump(sprue: Int, ends: Int = 0) -> Text {
  "{lump_points(ends: ends)}\npiece lump a b 60\nrod sprue cup a {sprue}"
}

// A lump that has to draw on a reservoir. Its sprue is written first.
pub const lump_on_thin_sprue = "{lump_points()}\nrod sprue cup a 20\npiece lump a b 60"

// Its middle is 1 mm below the cup.
pub const shallow_lump = lump(sprue: 48, ends: 199)

const dancer_file: [u8] = embed "../examples/dancer.plan"
pub const dancer: Text = dancer_file.utf8_lossy()

// The same statements, with no comments, blank lines or columns.
pub fn compact(casting: Str) -> Text {
  statements = casting.lines().map(line => line.cut('#').0.words().list().join(" "))
  statements.filter(statement => not statement.is_empty()).join("\n")
}
