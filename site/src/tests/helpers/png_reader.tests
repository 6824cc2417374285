// Reads the PNGs that a canvas writes, so that tests can see every pixel of what the page saves. It
// shares no code with the page, and panics at anything that it doesn't expect.
import ../../rules/picture { Picture }

pub fn read_png(file: [u8]) -> Picture {
  expect file[1..4] == "PNG".bytes
  expect file[24..29] == [8, 6, 0, 0, 0]  // That's 8 bits of each of 4 channels, not interlaced.
  var compressed = List<u8>(), at = 8
  while at < file.size {
    size = Int(file.load_be32(at))
    if file[at + 4..at + 8] == "IDAT".bytes { compressed.extend(file[at + 8..at + 8 + size]) }
    at += size + 12
  }

  width = u16(file.load_be32(16))
  Picture { width, bytes: unfiltered(inflated(compressed[2..]), 4 * Int(width)) }
}

// Each row starts with a byte that says how its bytes were guessed from their neighbors.
fn unfiltered(rows: [u8], stride: Int) -> List<u8> {
  var bytes = List<u8>()
  for row in rows.chunks(stride + 1) {
    for column, difference in row[1..] {
      at = bytes.size
      left = if column >= 4 { Int(bytes[at - 4]) } else { 0 }
      up = if at >= stride { Int(bytes[at - stride]) } else { 0 }
      corner = if column >= 4 and at >= stride { Int(bytes[at - stride - 4]) } else { 0 }
      nearest = [left, up, corner].min_by(near => (left + up - corner - near).abs()) else 0
      bytes.push(u8.wrap([0, left, up, (left + up) / 2, nearest][row[0]] + difference))
    }
  }

  bytes
}

type Bits { bytes: [u8], at: Int = 0 }

fn Bits.number(edit self, count: Int) -> Int {
  var number = 0
  for place in 0..count {
    number += ((Int(@bytes[@at / 8]) >> (@at % 8)) & 1) << place
    @at += 1
  }

  number
}

// A Huffman code, as the symbols that have 1 bit, those that have 2, and so on.
type Code = List<List<Int>>

fn code_of(lengths: [Int]) -> Code {
  var code = List.filled(15, List<Int>())
  for symbol, length in lengths {
    if length > 0 { code[length - 1].push(symbol) }
  }

  code
}

fn Bits.symbol(edit self, code: Code) -> Int {
  var index = 0
  for symbols in code {
    index = 2 * index + @number(1)
    if index < symbols.size { return symbols[index] }
    index -= symbols.size
  }

  panic("no symbol has these bits")
}

// Lengths and distances come in groups, each with one more extra bit than the last.
fn Bits.amount(edit self, symbol: Int, group: Int) -> Int {
  if symbol < group { return symbol }
  extra = symbol / group - 1
  ((group + symbol % group) << extra) + @number(extra)
}

// A block's codes for its bytes and lengths, and for its distances.
fn Bits.codes(edit self) -> (Code, Code) {
  literals = 257 + @number(5)
  distances = 1 + @number(5)
  order = [16, 17, 18, 0, 8, 7, 9, 6, 10, 5, 11, 4, 12, 3, 13, 2, 14, 1, 15]
  var header = [0; 19], lengths = List<Int>()
  for symbol in order[..4 + @number(4)] { header[symbol] = @number(3) }
  header_code = code_of(header)
  while lengths.size < literals + distances {
    match @symbol(header_code) {
      16 => lengths.grow_by(3 + @number(2), lengths[lengths.size - 1])
      17 => lengths.grow_by(3 + @number(3), 0)
      18 => lengths.grow_by(11 + @number(7), 0)
      length => lengths.push(length)
    }
  }

  (code_of(lengths[..literals]), code_of(lengths[literals..]))
}

table fixed_length(symbol: Int) -> Int {
  144..=255 => 9
  256..=279 => 7
  else      => 8
}

// Undoes DEFLATE (RFC 1951).
fn inflated(compressed: [u8]) -> List<u8> {
  var bits = Bits { bytes: compressed }, bytes = List<u8>()
  loop {
    is_last = bits.number(1) == 1
    match bits.number(2) {
      0 => bits.copy_block(edit bytes)
      1 => bits.decode_block(
        edit bytes,
        (code_of(List.filled_by(288, symbol => fixed_length(symbol))), code_of([5; 30])),
      )
      else => {
        codes = bits.codes()
        bits.decode_block(edit bytes, codes)
      }
    }

    if is_last { return bytes }
  }
}

fn Bits.copy_block(edit self, edit bytes: List<u8>) {
  @at = @at.ceil_div(8) * 8
  for _ in 0..@number(32) % 65_536 { bytes.push(u8(@number(8))) }
}

fn Bits.decode_block(edit self, edit bytes: List<u8>, codes: (Code, Code)) {
  loop {
    symbol = @symbol(codes.0)
    if symbol == 256 { return }
    if symbol < 256 {
      bytes.push(u8(symbol))
      continue
    }

    length = if symbol == 285 { 258 } else { 3 + @amount(symbol - 257, 4) }
    distance = 1 + @amount(@symbol(codes.1), 2)
    for _ in 0..length { bytes.push(bytes[bytes.size - distance]) }
  }
}
