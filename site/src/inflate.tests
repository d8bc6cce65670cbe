// Undoes zlib's compression (RFC 1950 and 1951), so that tests can look inside a PNG. It trusts its
// input, and panics on anything else.
import codec

type Reader { bytes: [u8], next_bit: Int }

fn Reader.bit(edit self) -> Int {
  @next_bit += 1
  (Int(@bytes[(@next_bit - 1) / 8]) >> ((@next_bit - 1) % 8)) & 1
}

fn Reader.number(edit self, bits: Int) -> Int {
  var number = 0
  for place in 0..bits { number += @bit() << place }
  number
}

// A Huffman code: how many symbols it has of each length, and those symbols from the shortest.
data Code { counts: List<Int>, symbols: List<Int> }

fn Code.of(lengths: [Int]) -> Code {
  symbols = List.filled_by(lengths.size, i => i).filter(i => lengths[i] > 0)
  Code {
    counts: List.filled_by(16, length => lengths.count(it => it == length)),
    symbols: symbols.sorted_by(symbol => lengths[symbol]),
  }
}

fn Reader.symbol(edit self, code: Code) -> Int {
  var rank = 0, shorter = 0
  for length in 1..16 {
    rank = rank * 2 + @bit()
    if rank < code.counts[length] { return code.symbols[shorter + rank] }
    rank -= code.counts[length]
    shorter += code.counts[length]
  }

  panic("the bits match no symbol")
}

// The two codes of a block that brings its own.
fn Reader.codes(edit self) -> (Code, Code) {
  literals = 257 + @number(5)
  distances = 1 + @number(5)
  listed = 4 + @number(4)
  var outer = List.filled(19, 0)
  for symbol in [16, 17, 18, 0, 8, 7, 9, 6, 10, 5, 11, 4, 12, 3, 13, 2, 14, 1, 15][..listed] {
    outer[symbol] = @number(3)
  }

  outer_code = Code.of(outer)
  var lengths = List<Int>()
  while lengths.size < literals + distances {
    (times, length) = match @symbol(outer_code) {
      16 => (3 + @number(2), lengths[lengths.size - 1])
      17 => (3 + @number(3), 0)
      18 => (11 + @number(7), 0)
      plain => (1, plain)
    }

    lengths.grow_by(times, length)
  }

  (Code.of(lengths[..literals]), Code.of(lengths[literals..]))
}

fn fixed_codes() -> (Code, Code) {
  lengths = List.filled(144, 8) + List.filled(112, 9) + List.filled(24, 7) + List.filled(8, 8)
  (Code.of(lengths), Code.of(List.filled(30, 5)))
}

// A length or a distance, counted from the least. Each `group` of symbols has one more extra bit.
fn Reader.amount(edit self, symbol: Int, group: Int) -> Int {
  extra_bits = symbol / group - 1
  if extra_bits <= 0 { return symbol }
  ((group + symbol % group) << extra_bits) + @number(extra_bits)
}

fn Reader.unpack(edit self, codes: (Code, Code), edit output: List<u8>) {
  loop {
    symbol = @symbol(codes.0)
    if symbol == 256 { return }
    if symbol < 256 {
      output.push(u8(symbol))
      continue
    }

    length = if symbol == 285 { 258 } else { 3 + @amount(symbol - 257, 4) }
    far = @symbol(codes.1)
    distance = 1 + @amount(far, 2)
    for _ in 0..length { output.push(output[output.size - distance]) }
  }
}

pub fn inflated(bytes: [u8]) -> List<u8> {
  var reader = Reader { bytes, next_bit: 16 }, output = List<u8>()
  loop {
    is_last = reader.bit() == 1
    match reader.number(2) {
      0 => {
        reader.next_bit = reader.next_bit.ceil_div(8) * 8
        size = reader.number(32) & 0xffff
        for _ in 0..size { output.push(u8(reader.number(8))) }
      }
      1 => reader.unpack(fixed_codes(), edit output)
      else => {
        codes = reader.codes()
        reader.unpack(codes, edit output)
      }
    }

    if is_last { return output }
  }
}

fn inflated_text(base64: Str) -> Text {
  inflated(codec.from_base64(base64) else panic("it isn't base64")).utf8_lossy()
}

// Python's zlib made these: a stored block, one with the fixed codes, and one with its own.
expect inflated_text("eAEBBAD7/2xhY2UEAgGW") == "lace"
expect inflated_text("eJxLLi3KUUgeJWhDAABIHoCF") == "curl ".repeat(70)

expect inflated_text("eNpVjMENADAIAlc62H+4Hmk/JUQJiKSERjhLJYlSgIL5rjm7eXyZ+mbMWdM+/88Dx/YTJA==")
  == List.filled_by(100, i => "{i * i * i % 101 % 3}").join("")
