// Writes a BMP file, since nearly everything can show one.

const header_size = 54

// Takes rows of opaque RGBA pixels, from the top down.
pub fn encode(width: u16, height: u16, rgba: [u8]) -> List<u8> {
  require rgba.size == Int(width) * height * 4

  var file = copy "BM".bytes
  for field in [header_size + rgba.size, 0, header_size, 40, width, height] {
    file.put_le32(u32(field))
  }

  file.put_le16(1)  // There's one plane, of 32 bits a pixel.
  file.put_le16(32)
  file.grow_to(header_size, 0)
  for y in reverse 0..height {
    for pixel in rgba.chunk(y, Int(width) * 4).chunks(4) {
      file.extend([pixel[2], pixel[1], pixel[0], 255])
    }
  }

  file
}
