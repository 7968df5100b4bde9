// Reads a downloaded PNG, so that tests can look at it. This kit has no library for that. It only
// handles what a canvas writes, which is 8 bits for each of 3 or 4 channels, with no interlacing.
import test_tabs { TestColor }

// Each row of `bytes` begins with one that isn't part of a pixel.
pub type Picture {
  pub readonly width: Int,
  pub readonly height: Int,
  channels: Int,
  bytes: List<u8>,
}

pub fn Picture.from_png(png: [u8]) -> Picture {
  expect png[1..4] == "PNG".bytes and png[24] == 8 and png[25] is 2 | 6 and png[28] == 0
  var packed = List<u8>(), at = 8
  while at < png.size {
    size = number_at(png, at)
    if png[at + 4..at + 8] == "IDAT".bytes { packed.extend(png[at + 8..at + 8 + size]) }
    at += size + 12
  }

  (width, height, channels) =
    (number_at(png, 16), number_at(png, 20), if png[25] == 2 { 3 } else { 4 })
  var bytes = inflate(packed[2..])
  expect bytes.size == height * (1 + width * channels)
  unfilter(edit bytes, 1 + width * channels, channels)
  Picture { width, height, channels, bytes }
}

pub fn Picture.color_at(self, x: Int, y: Int) -> TestColor {
  require 0 <= x < @width and 0 <= y < @height

  at = y * (1 + @width * @channels) + 1 + x * @channels
  TestColor {
    r: @bytes[at],
    g: @bytes[at + 1],
    b: @bytes[at + 2],
    a: if @channels == 4 { @bytes[at + 3] } else { 255 },
  }
}

fn number_at(png: [u8], at: Int) -> Int { png.be32(at) else panic("the file is cut short") }

// Each byte is saved as its difference from a guess, and each row says how its guesses were made.
fn unfilter(edit bytes: List<u8>, row_size: Int, channels: Int) {
  for row in 0..bytes.size by row_size {
    filter = bytes[row]
    for at in row + 1..row + row_size {
      has_left = at - row > channels
      left: Int = if has_left { bytes[at - channels] } else { 0 }
      up: Int = if row > 0 { bytes[at - row_size] } else { 0 }
      guess = match filter {
        0 => 0
        1 => left
        2 => up
        3 => (left + up) / 2
        else =>
          paeth(left, up, if has_left and row > 0 { bytes[at - row_size - channels] } else { 0 })
      }

      bytes[at] = u8.wrap(guess + bytes[at])
    }
  }
}

fn paeth(left: Int, up: Int, corner: Int) -> Int {
  (a, b, c) = ((up - corner).abs(), (left - corner).abs(), (left + up - 2 * corner).abs())
  if a <= b and a <= c { left } else if b <= c { up } else { corner }
}

// The rest follows RFC 1951.
fn inflate(packed: [u8]) -> List<u8> {
  var bits = Bits { bytes: packed }, out = List<u8>()
  loop {
    is_last = bits.next(1) == 1
    match bits.next(2) {
      0 => {
        bits.at = bits.at.ceil_div(8) * 8
        size = bits.next(32) % 65536
        for _ in 0..size { out.push(u8(bits.next(8))) }
      }
      1 => unpack(edit bits, edit out, List.filled_by(288, fixed_length), List.filled(30, 5))
      else => {
        (literals, distances) = (bits.next(5) + 257, bits.next(5) + 1)
        lengths = read_lengths(edit bits, literals + distances)
        unpack(edit bits, edit out, lengths[..literals], lengths[literals..])
      }
    }

    if is_last { return out }
  }
}

table fixed_length(symbol: Int) -> Int {
  144..=255 => 9
  256..=279 => 7
  else      => 8
}

fn read_lengths(edit bits: Bits, count: Int) -> List<Int> {
  order = [16, 17, 18, 0, 8, 7, 9, 6, 10, 5, 11, 4, 12, 3, 13, 2, 14, 1, 15]
  var code_lengths = [0; 19], lengths = List<Int>()
  given = bits.next(4) + 4
  for symbol in order[..given] { code_lengths[symbol] = bits.next(3) }
  code = Code(code_lengths)
  while lengths.size < count {
    match bits.symbol(code) {
      16 => lengths.grow_by(3 + bits.next(2), lengths[lengths.size - 1])
      17 => lengths.grow_by(3 + bits.next(3), 0)
      18 => lengths.grow_by(11 + bits.next(7), 0)
      length => lengths.push(length)
    }
  }

  lengths
}

fn unpack(edit bits: Bits, edit out: List<u8>, literal_lengths: [Int], distance_lengths: [Int]) {
  (literals, distances) = (Code(literal_lengths), Code(distance_lengths))
  loop {
    match bits.symbol(literals) {
      256 => return
      symbol if symbol < 256 => out.push(u8(symbol))
      symbol => {
        size = if symbol == 285 { 258 } else { 3 + bits.amount(symbol - 257, 4) }
        back = 1 + bits.amount(bits.symbol(distances), 2)
        for _ in 0..size { out.push(out[out.size - back]) }
      }
    }
  }
}

// A Huffman code: how many symbols have each length, and the symbols with the shortest first.
type Code { counts: List<Int>, symbols: List<Int> }

fn Code.new(lengths: [Int]) -> Code {
  used = List.filled_by(lengths.size, symbol => Int(symbol)).filter(symbol => lengths[symbol] > 0)
  Code {
    counts: List.filled_by(16, length => Int(lengths.count(it => it == length))),
    symbols: used.sorted_by(symbol => lengths[symbol]),
  }
}

type Bits { bytes: [u8], at: Int = 0 }

fn Bits.next(edit self, count: Int) -> Int {
  var value = 0
  for place in 0..count {
    value |= ((Int(@bytes[@at / 8]) >> (@at % 8)) & 1) << place
    @at += 1
  }

  value
}

fn Bits.symbol(edit self, code: Code) -> Int {
  var rank = 0, passed = 0
  for length in 1..16 {
    rank = 2 * rank + @next(1)
    if rank < code.counts[length] { return code.symbols[passed + rank] }
    rank -= code.counts[length]
    passed += code.counts[length]
  }

  panic("no symbol has this code")
}

// A size or a distance. After the first two groups of symbols, each group takes one more bit.
fn Bits.amount(edit self, symbol: Int, group: Int) -> Int {
  if symbol < 2 * group { return symbol }
  extra = symbol / group - 1
  ((group + symbol % group) << extra) + @next(extra)
}
