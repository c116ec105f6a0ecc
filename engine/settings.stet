// A brush's settings, and how they respond to the pen.

import ./image { Color }
import ./rect { max_distance }

pub type Fraction = F64 where 0.0 <= it <= 1.0
pub type Diameter = F64 where 0.0 < it <= F64(max_distance)
pub type Spacing = F64 where 0.0 < it <= F64(max_distance)
pub type Stretch = F64 where 0.0 <= it <= F64(max_distance)

pub data Brush {
  // A dab's diameter in pixels, at full pressure.
  size: Diameter,
  color: Color = Color { red: 0, green: 0, blue: 0 },
  // The ceiling for a whole stroke, in 255ths like a pixel's alpha.
  opacity: u8 = 255,
  // The distance between dabs, as a multiple of their diameter.
  spacing: Spacing = 0.1,
  // How much of a dab's radius is solid. The rest fades out.
  hardness: Fraction = 0.5,
  // How much paint one dab lays down.
  flow: Fraction = 1.0,
  // How much the paper's texture shows. Pressing harder pushes paint further into its hollows.
  grain: Fraction = 0.0,
  // How strongly a dab drags along what was under the last one. With no flow, it only smudges.
  smudge: Fraction = 0.0,
  // How much of the size is lost as the pressure falls to 0.
  pressure_size: Fraction = 1.0,
  // How much of the flow and the smudge is lost as the pressure falls to 0.
  pressure_flow: Fraction = 0.0,
  // How many diameters longer a dab gets, along the pen, as the pen leans from upright to flat.
  tilt_stretch: Stretch = 0.0,
  // Whether its paint is transparency, in place of its color.
  is_eraser: Bool = false,
}

pub fn diameter(brush: Brush, pressure: F64) -> F64 {
  claim if 0.0 <= pressure <= 1.0 { 0.0 <= result <= 1.0001e6 }

  brush.size * response(brush.pressure_size, pressure)
}

pub fn flow(brush: Brush, pressure: F64) -> F64 {
  claim if 0.0 <= pressure <= 1.0 { 0.0 <= result <= 1.0001 }

  brush.flow * response(brush.pressure_flow, pressure)
}

pub fn smudge(brush: Brush, pressure: F64) -> F64 {
  claim if 0.0 <= pressure <= 1.0 { 0.0 <= result <= 1.0001 }

  brush.smudge * response(brush.pressure_flow, pressure)
}

pub fn feels_pressure(brush: Brush) -> Bool {
  brush.pressure_size > 0.0 or brush.pressure_flow > 0.0 or brush.grain > 0.0
}

// Spacing relies on this being a straight line.
fn response(sensitivity: Fraction, pressure: F64) -> F64 { 1.0 - sensitivity * (1.0 - pressure) }
