// Writes a PNG file, without compressing it.

import crc

// `pixel` returns the red, green and blue at a column and a row.
pub fn encode(width: u16, height: u16, pixel: fn(Int, Int) -> [u8; 3]) -> List<u8> {
  var rows = List<u8>()
  for y in 0..Int(height) {
    rows.push(0)  // The row isn't filtered.
    for x in 0..Int(width) { rows.extend(pixel(x, y)) }
  }

  var header = List<u8>()
  header.put_be32(width)
  header.put_be32(height)
  header.extend([8, 2, 0, 0, 0])  // It's 8-bit RGB.

  var file: List<u8> = [0x89, 'P', 'N', 'G', '\r', '\n', 0x1a, '\n']
  add_chunk(edit file, "IHDR", header)
  add_chunk(edit file, "IDAT", zlib_stored(rows))
  add_chunk(edit file, "IEND", [])
  file
}

fn add_chunk(edit file: List<u8>, kind: [u8], contents: [u8]) {
  file.put_be32(u32(contents.size))
  file.extend(kind)
  file.extend(contents)
  file.put_be32(crc.crc32(crc.crc32(0, kind), contents))
}

fn zlib_stored(bytes: [u8]) -> List<u8> {
  var stream: List<u8> = [0x78, 0x01]
  for block in bytes.chunks(0xffff) {
    stream.push(0)
    stream.put_le16(u16(block.size))
    stream.put_le16(~u16(block.size))
    stream.extend(block)
  }

  stream.extend([1, 0, 0, 0xff, 0xff])  // The last block is empty.

  // The stream ends with its Adler-32 checksum.
  var low = 1, high = 0
  for byte in bytes {
    low = (low + byte) % 65521
    high = (high + low) % 65521
  }

  stream.put_be16(u16(high))
  stream.put_be16(u16(low))
  stream
}
