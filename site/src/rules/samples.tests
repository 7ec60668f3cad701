// Wheels whose tracks are known from the textbooks, for the other tests to use.
import math { tau }
import ./wheel { Radius, Wheel, spoke_angle, spoke_count }

// Takes the radius in pixels at each angle.
pub fn wheel_of(radius: fn(F64) -> F64) -> Wheel {
  var spokes = List<Radius>()
  for i in 0..spoke_count {
    spokes.push((radius(F64(i) * spoke_angle) * 100.0).round().to_int_clamped())
  }

  Wheel.with_spokes(spokes)
}

// A regular polygon that rests on the middle of a side, 100 pixels below its axle.
pub fn polygon(sides: Int) -> Wheel {
  side = tau / F64(sides)
  wheel_of(angle => 100.0 / ((angle + side / 2.0).floor_mod(side) - side / 2.0).cos())
}

// An ellipse with its axle at a focus. Its radius runs from 50 to 150 pixels.
pub fn ellipse() -> Wheel { wheel_of(angle => 75.0 / (1.0 + 0.5 * angle.cos())) }

// A stone with no symmetry, whose lumps are as high as the bytes say.
pub fn lumpy(lumps: [u8]) -> Wheel {
  wheel_of(angle => {
    var radius = 110.0
    for i, lump in lumps[..min(lumps.size, 6)] {
      radius += F64(lump) / 16.0 * (F64(i + 1) * angle + F64(lump)).sin()
    }

    radius
  })
}
