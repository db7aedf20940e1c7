// Estimates the metal that a plan needs.
import math { pi }
import ./plan { Plan, Segment, Vector }

// Volumes are whole nanoliters, or thousandths of a cubic millimeter, so that they add up exactly
// and a short step of fine wire still counts. The limit is above the largest possible segment.
type Volume = Int where 0 <= it <= 3_000_000_000_000_000_000

const nanoliters_per_mm3 = 1000

pub data Metal { piece: i128, channels: i128 }

pub fn estimate(plan: Plan) -> Metal {
  // Each segment's volume is counted once, and under the right heading.
  claim result.piece + result.channels == plan.segments.sum(segment => volume(plan, segment))
  claim result.piece == plan.segments.sum(segment => {
    if segment.role is :piece { volume(plan, segment) } else { 0 }
  })

  var metal = Metal { piece: 0, channels: 0 }
  for segment in plan.segments {
    match segment.role {
      :piece => metal.piece += volume(plan, segment)
      :rod | :reservoir => metal.channels += volume(plan, segment)
    }
  }

  metal
}

// A segment is a solid round bar, unless the plan gives its volume.
fn volume(plan: Plan, segment: Segment) -> Volume {
  // A thousandth of a cubic centimeter is a cubic millimeter.
  if segment.volume is some(given) { return given.units * nanoliters_per_mm3 }

  radius = F64(segment.thickness) / 2.0
  length = distance(plan.points[segment.from].position, plan.points[segment.to].position)
  nanoliters = pi * radius * radius * length * F64(nanoliters_per_mm3)
  rounded = nanoliters.round().to_int() else panic("a volume is finite")
  Volume.of(rounded) else panic("a segment's length and thickness are limited")
}

fn distance(a: Vector, b: Vector) -> F64 {
  (F64(a.x - b.x).powi(2) + F64(a.y - b.y).powi(2) + F64(a.z - b.z).powi(2)).sqrt()
}

pub fn cubic_centimeters(nanoliters: i128) -> F64 { F64(nanoliters) / 1e6 }

pub fn kilograms(plan: Plan, nanoliters: i128) -> F64 {
  cubic_centimeters(nanoliters) * F64(plan.density) / 1000.0
}
