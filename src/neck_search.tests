// These plans have a reservoir that's too low as well as one that's high enough, which is what a
// NeckSearch is for.
import ./helpers { bust }
import ./necks { cut_off_in }

// The way to a high reservoir is through a low one, and then along two rods.
fn beyond_low(low: Str, first: Str, second: Str) -> Plan {
  bust(
    "10",
    """
      point a 50 0 0
      point b 60 0 0
      point c 70 0 0
      point d 70 0 90
      reservoir high c d 45
      rod second b c {second}
      rod first a b {first}
      reservoir low crown a {low}
      """,
  )
}

test "the best path may run through a lower reservoir, which may be its neck" {
  expect cut_off_in(beyond_low("39", "20", "30")) == ["head at first"]
  expect cut_off_in(beyond_low("19", "20", "30")) == ["head at low"]
  expect cut_off_in(beyond_low("39", "9", "30")) == ["head at neck"]
}

test "of equal necks beyond a lower reservoir, the nearest to the high one is blamed" {
  expect cut_off_in(beyond_low(each("20", "39"), "20", "20")) == ["head at second"]
}

test "the best path ends at the first reservoir that's high enough" {
  casting = bust(
    "10",
    """
      point a 50 0 0
      point b 60 0 0
      point c 60 0 90
      point d 70 0 0
      point e 70 0 99
      reservoir higher d e 45
      rod onward b d 20
      reservoir high b c 45
      rod link crown b 20
      reservoir low crown a 39
      """,
  )

  expect cut_off_in(casting) == ["head at link"]
}
