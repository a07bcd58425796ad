// Reads the pictures that the page saves, as another program would.
import crc
import test_tabs { TestColor }

// A pixel has `channels` bytes, once it has been unpacked.
pub data Picture { width: Int, height: Int, pixels_per_meter: Int, channels: Int, packed: List<u8> }

pub fn read_png(file: [u8]) -> Picture {
  expect file[..8] == [0x89, 'P', 'N', 'G', '\r', '\n', 0x1a, '\n']
  var chunks = Map<Text, List<u8>>(), at = 8
  while at < file.size {
    end = at + 8 + number_at(file, at)
    expect crc.crc32(0, file[at + 4..end]) == file.be32(end)
    chunks.get_or_insert(file[at + 4..at + 8].utf8_lossy(), []).extend(file[at + 8..end])
    at = end + 4
  }

  header = chunks["IHDR"]
  expect header[8..] is [8, 2 | 6, 0, 0, 0] and chunks.has("IEND")
  Picture {
    width: number_at(header, 0),
    height: number_at(header, 4),
    pixels_per_meter: number_at(chunks["pHYs"], 0),
    channels: if header[9] == 2 { 3 } else { 4 },
    packed: chunks["IDAT"],
  }
}

fn number_at(bytes: [u8], at: Int) -> Int { bytes.be32(at) else panic("it's cut short") }

// Its rows, from the top.
pub fn colors_in(picture: Picture) -> List<List<TestColor>> {
  step = picture.channels
  var rows = List<List<TestColor>>(), above = List.filled(step * (picture.width + 1), 0)
  for line in inflate(picture.packed[2..]).chunks(step * picture.width + 1) {
    var row = List.filled(step, 0)
    for k, byte in line[1..] {
      row.push((Int(byte) + predicted(line[0], row[k], above[k + step], above[k])) % 256)
    }

    rows.push(row[step..].chunks(step)
      .map(pixel => TestColor { r: pixel[0], g: pixel[1], b: pixel[2], a: pixel.get(3) else 255 }))
    above = row
  }

  rows
}

fn predicted(filter: u8, left: Int, up: Int, corner: Int) -> Int {
  match filter {
    0 => 0
    1 => left
    2 => up
    3 => (left + up) / 2
    else => [left, up, corner].min_by(near => (left + up - corner - near).abs()) else 0
  }
}

// ## DEFLATE, from RFC 1951

data Bits { bytes: [u8], at: Int = 0 }

fn Bits.number(edit self, count: Int) -> Int {
  var number = 0
  for k in 0..count {
    number += Int((@bytes[@at / 8] >> (@at % 8)) & 1) << k
    @at += 1
  }

  number
}

// Each symbol by its code, which has a 1 put in front of it.
fn codes(lengths: [Int]) -> Map<Int, Int> {
  var symbols = Map<Int, Int>(), code = 1
  for length in 1..=15 {
    code *= 2
    for symbol, own in lengths {
      if own != length { continue }
      symbols[code] = symbol
      code += 1
    }
  }

  symbols
}

fn Bits.symbol(edit self, symbols: Map<Int, Int>) -> Int {
  var code = 1
  loop {
    code = 2 * code + @number(1)
    if symbols.get(code) is some(found) { return found }
  }
}

// The codes for a block's bytes and lengths, and for its distances.
fn Bits.tables(edit self) -> (Map<Int, Int>, Map<Int, Int>) {
  firsts = 257 + @number(5)
  total = firsts + 1 + @number(5)
  listed = 4 + @number(4)
  var own = [0; 19], lengths = List<Int>()
  for k in [16, 17, 18, 0, 8, 7, 9, 6, 10, 5, 11, 4, 12, 3, 13, 2, 14, 1, 15][..listed] {
    own[k] = @number(3)
  }

  own_codes = codes(own)
  while lengths.size < total {
    match @symbol(own_codes) {
      16 => lengths.grow_by(3 + @number(2), lengths[lengths.size - 1])
      17 => lengths.grow_by(3 + @number(3), 0)
      18 => lengths.grow_by(11 + @number(7), 0)
      length => lengths.push(length)
    }
  }

  (codes(lengths[..firsts]), codes(lengths[firsts..]))
}

// Lengths and distances both come in groups, each of which takes one more extra bit.
fn Bits.amount(edit self, symbol: Int, group: Int) -> Int {
  extra = max(symbol / group - 1, 0)
  if extra == 0 { symbol } else { ((group + symbol % group) << extra) + @number(extra) }
}

const fixed_lengths =
  List.filled(144, 8) + List.filled(112, 9) + List.filled(24, 7) + List.filled(8, 8)

fn inflate(packed: [u8]) -> List<u8> {
  var bits = Bits { bytes: packed }, out = List<u8>()
  loop {
    is_last = bits.number(1) == 1
    match bits.number(2) {
      0 => bits.copy_block(edit out)
      1 => bits.unpack_block((codes(fixed_lengths), codes([5; 30])), edit out)
      else => {
        tables = bits.tables()
        bits.unpack_block(tables, edit out)
      }
    }

    if is_last { return out }
  }
}

fn Bits.copy_block(edit self, edit out: List<u8>) {
  @at = 8 * @at.ceil_div(8)
  size = @number(32) % 65_536
  for _ in 0..size { out.push(u8(@number(8))) }
}

fn Bits.unpack_block(edit self, tables: (Map<Int, Int>, Map<Int, Int>), edit out: List<u8>) {
  loop {
    symbol = @symbol(tables.0)
    if symbol == 256 { return }
    if symbol < 256 {
      out.push(u8(symbol))
      continue
    }

    length = if symbol == 285 { 258 } else { 3 + @amount(symbol - 257, 4) }
    distance_symbol = @symbol(tables.1)
    distance = 1 + @amount(distance_symbol, 2)
    for _ in 0..length { out.push(out[out.size - distance]) }
  }
}
