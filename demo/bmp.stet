// Writes an opaque image as a BMP file, which any picture viewer can open.

import frost { Image }

const headers_size = 54

pub fn encode(image: Image) -> List<u8> {
  var out = copy "BM".bytes
  for field in [headers_size + image.pixels.size, 0, headers_size, 40, image.width, image.height] {
    out.put_le32(u32(field))
  }

  out.put_le16(1)   // One plane,
  out.put_le16(32)  // of 32 bits to a pixel.
  out.grow_to(headers_size, 0)
  for y in reverse 0..image.height {
    for x in 0..image.width {
      [red, green, blue, alpha] = image.pixel(x, y)
      out.extend([blue, green, red, alpha])
    }
  }

  out
}
