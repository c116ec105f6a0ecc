// What a stroke lays down, and how much of that the picture takes.

import ./image { Color, channels }
import ./settings { Brush }

pub data Ink { color: Color, opacity: u8 }

pub fn Ink.new(brush: Brush) -> Ink { Ink { color: brush.color, opacity: brush.opacity } }

pub fn Ink.rgba(self) -> [u8; channels] { @color.rgba() }
