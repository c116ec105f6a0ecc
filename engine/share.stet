// The fixed-point numbers in which paint builds up. They have seven more bits than a pixel's byte,
// so that faint dabs add up, and are narrow enough for sixteen to fit in a vector.

pub const whole = 32_767

// A part of something, from none of it to the whole.
pub type Share = i16 where it >= 0

// Moves a share of the way from one value to another. This is written in the form of the
// processor's rounding multiply, so that it takes one instruction. A whole share can stop one unit
// short, which is too little to show in a pixel.
pub inline fn approach(from: Share, to: Share, share: Share) -> Share {
  claim min(from, to) <= result <= max(from, to)
  claim if share == 0 { result == from }
  claim (32_768 * (result - from) - (to - from) * share).abs() <= 16_384

  from + i16((i32(to - from) * i32(share) + 16_384) >> 15)
}

// One channel of a pixel, in 128ths of a byte's steps.
pub type Level = i16 where 0 <= it <= 255 * 128

// Returns what a locked pixel's level moves toward when another is laid on it. Each comes with its
// own pixel's alpha. Only a color that's above its alpha can take the answer past a whole byte.
pub inline fn atop(laid: Level, laid_alpha: u8, under: Level, alpha: u8) -> Level {
  spec exact = laid * alpha + under * (255 - laid_alpha)
  claim -127 <= 255 * result - min(exact, 255 * to_level(255)) <= 127
  claim if laid <= to_level(laid_alpha) and under <= to_level(alpha) { result <= to_level(alpha) }

  sum = u32(laid) * u32(alpha) + u32(under) * u32(255 - laid_alpha)
  i16(min((sum + 127) / 255, 255 * 128))
}

pub inline fn to_level(byte: u8) -> Level { i16(byte) * 128 }

pub inline fn to_byte(level: Level) -> u8 { u8((level + 64) >> 7) }
