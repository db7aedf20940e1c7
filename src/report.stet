// Puts the results into words.
import unicode
import ./metal
import ./plan { Plan }

pub fn metal_needed(plan: Plan) -> Text {
  estimate = metal.estimate(plan)
  rows = [
    metal_row(plan, "piece", estimate.piece),
    metal_row(plan, "channels", estimate.channels),
    metal_row(plan, "total", estimate.piece + estimate.channels),
  ]

  table_text = unicode.format_table(rows, [:left, :right, :right])
  "Metal needed, at {trimmed(plan.density.text())} g/cm3\n{table_text}"
}

fn metal_row(plan: Plan, label: Str, volume: i128) -> List<Text> {
  [
    "  {label}",
    "{metal.cubic_centimeters(volume).to_fixed(1)} cm3",
    "{metal.kilograms(plan, volume).to_fixed(3)} kg",
  ]
}

fn trimmed(number: Str) -> Text { number.without_trailing_zeros() }
