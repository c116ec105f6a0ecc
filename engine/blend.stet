// Lays a stroke's paint over the picture. Every byte that a stroke changes goes through here, once,
// however many dabs reached it.

import ./pixels { Pixels, group }
import ./share { Share, whole }

// Moves a byte `weight` 255ths of the way to `paint`. `mix_pixels` is proved to do just this.
pub inline fn mix(under: u8, paint: u8, weight: u8) -> u8 {
  // It's the nearest byte to the exact answer.
  claim -127 <= 255 * result - (255 * under + (paint - under) * weight) <= 127

  // So no byte moves by more than the weight, or past the paint.
  claim -Int(weight) <= result - under <= weight
  claim min(under, paint) <= result <= max(under, paint)

  u8((u16(under) * u16(255 - weight) + u16(paint) * u16(weight) + 127) / 255)
}

// Takes `share` 255ths of a byte.
pub inline fn scale(byte: u8, share: u8) -> u8 {
  claim -127 <= 255 * result - byte * share <= 127

  mix(0, byte, share)
}

// Returns the weight of paint that covers a share of a pixel. This is the stroke's ceiling.
pub inline fn weight(coverage: Share, opacity: u8) -> u8 {
  claim result <= opacity
  claim (32_768 * result - coverage * opacity).abs() <= 16_384
  claim if coverage == 0 { result == 0 }
  claim if coverage >= whole - 1 { result == opacity }

  u8(i16((i32(coverage) * i32(i16(opacity)) + 16_384) >> 15))
}

// Returns the least coverage whose weight is the whole opacity.
pub fn full_coverage(opacity: u8) -> Share {
  claim every coverage in 0..=whole {
    (weight(i16(coverage), opacity) == opacity) == (coverage >= result)
  }

  if opacity == 0 { 0 } else { i16(32_768 - 16_384 / Int(opacity)) }
}

pub type WideByte = u16 where it <= 255

// Gives `mix`'s answer in the lanes of 16 bits that a vector works in, with a multiply for its
// division.
inline fn mix_wide(under: WideByte, paint: WideByte, weight: WideByte) -> u16 {
  claim result == mix(u8(under), u8(paint), u8(weight))

  sum = under * (255 - weight) + paint * weight + 128
  u16((u32(sum) * 257) >> 16)
}

// Each pixel's weight, twice.
pub type Weights = [WideByte; 2 * group]

// Scales each pixel's weight by its own share.
pub inline fn scale_weights(weights: Weights, shares: [u8; group]) -> Weights {
  claim every k in 0..result.size { result[k] == scale(u8(weights[k]), shares[k / 2]) }

  var doubled: Weights = [0; 2 * group], scaled: Weights = [0; 2 * group]
  for k in 0..doubled.size { doubled[k] = shares[k / 2] }
  for k in 0..scaled.size { scaled[k] = mix_wide(0, weights[k], doubled[k]) }
  scaled
}

// Mixes each of a group's bytes. Taking the even bytes and then the odd ones needs no shuffles.
pub inline fn mix_pixels(under: Pixels, paint: Pixels, weights: Weights) -> Pixels {
  claim every k in 0..result.size { result[k] == mix(under[k], paint[k], u8(weights[k / 2])) }

  var mixed = pixels.blank
  for k in 0..weights.size {
    (below, above) = (under.load_le16(2 * k), paint.load_le16(2 * k))
    even = mix_wide(below & 255, above & 255, weights[k])
    odd = mix_wide(below >> 8, above >> 8, weights[k])
    mixed.store_le16(2 * k, even | (odd <<% 8))
  }

  mixed
}
