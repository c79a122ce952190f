// Reads a catalog in pieces of whole lines, so that the cores can share it.
//
// Nothing here says what's wrong with a catalog. It only returns none, and then
// `catalog.parse_whole` has to read the whole of it. Nor does it look for a name that's used twice.
import csv
import masks
import ./catalog { Columns, Coupling }
import ./input
import ./quantity { LossFactor, Quantity, QuantityOrZero }

// A catalog's first line, and the column that each of a coupling's fields is in.
pub type Header { pub readonly line: Text, columns: Columns }

// `start` is some of the start of the catalog.
pub fn Header.read(start: [u8], with_pulses: Bool) -> Header? {
  line = try start[..try start.find('\n') + 1].utf8()
  var rows = csv.reader(line, ',')
  columns = Columns.read(edit rows, with_pulses) catch _ { return none }
  Header { columns: try columns, line }
}

// A piece that ends inside a quoted cell is refused, so the next one can't be misread unnoticed.
pub fn Header.couplings_in(self, piece: [u8]) -> List<Coupling>? {
  text = if piece.ascii() is some(ascii) { ascii.as_str() } else { try piece.utf8() }
  if @simple_rows(text) is some(couplings) { return couplings }
  catalog.read_refusing_dittos(@line + text, with_pulses: @columns.vibration is not none) catch _ {
    return none
  }
}

// Reads rows in which every comma and newline ends a cell. It's none if there are any blank lines,
// or any control characters or quotes that aren't just a line's ending or around a cell.
fn Header.simple_rows(self, text: Str) -> List<Coupling>? {
  Marks { ends, lines, special, is_ascii } = marks_in(text.bytes)
  if ends.size != lines * @columns.count { return none }

  var couplings = List<Coupling>()
  var cells = List.filled(@columns.count, (0, 0))
  var start = 0
  var explained = 0
  couplings.reserve_exact(lines)
  for row in ends.chunks(@columns.count) {
    for column, end in row {
      cells[column] = (start, end)
      start = end + 1
    }

    if start <= text.size and text[start - 1] != '\n' { return none }
    if special > 0 {
      explained += strip_special(text.bytes, edit cells, start <= text.size)
    }

    name = text[cells[@columns.name].0..cells[@columns.name].1].trim()
    if name.is_empty() or (not is_ascii and not input.is_printable(name)) { return none }
    var coupling = Coupling {
      name,
      stiffness: try Quantity.of(try number_in(text.bytes, cells[@columns.stiffness])),
      rated_torque: try Quantity.of(try number_in(text.bytes, cells[@columns.rated_torque])),
      input_inertia: try QuantityOrZero.of(
        try number_in(text.bytes, cells[@columns.input_inertia])
      ),
      output_inertia: try QuantityOrZero.of(
        try number_in(text.bytes, cells[@columns.output_inertia])
      ),
    }

    if @columns.vibration is some(at) {
      coupling.loss_factor = try LossFactor.of(try number_in(text.bytes, cells[at.loss_factor]))
      limit = try Quantity.of(try number_in(text.bytes, cells[at.vibratory_limit]))
      coupling.vibratory_limit = limit
    }

    couplings.push(coupling)
  }

  if explained == special { couplings } else { none }
}

// Takes a row's CR, and any quotes around its cells, out of the cells. Returns how many bytes that
// is.
fn strip_special(bytes: [u8], edit cells: [(Int, Int)], has_newline: Bool) -> Int {
  var stripped = 0
  edit last = cells[cells.size - 1]
  if has_newline and last.0 < last.1 and bytes[last.1 - 1] == '\r' {
    last.1 -= 1
    stripped += 1
  }

  for edit cell in cells {
    if cell.1 - cell.0 >= 2 and bytes[cell.0] == '"' and bytes[cell.1 - 1] == '"' {
      cell = (cell.0 + 1, cell.1 - 1)
      stripped += 2
    }
  }

  stripped
}

inline fn number_in(bytes: [u8], cell: (Int, Int)) -> F64? {
  (start, end) = cell
  if 1 <= end - start <= 8
      and end >= 8
      and short_number(bytes.load_le64(end - 8), end - start) is some(number) {
    return number
  }

  bytes[start..end].trim().to_float()
}

const each_byte: u64 = 0x0101_0101_0101_0101

// By the place of the point among eight bytes, or 8 if there's none.
const divisors = [1e7, 1e6, 1e5, 1e4, 1e3, 1e2, 1e1, 1.0, 1.0]

// Reads the last `size` bytes of a word all at once, if they're digits with at most one point.
inline fn short_number(word: u64, size: Int) -> F64? {
  require 1 <= size <= 8

  // A digit becomes its value, and the bytes before the number become leading zeros.
  values = (word ^ ('0' * each_byte)) & (u64.max_value() <<% (8 * (8 - size)))

  // Of the digits and the point, only the point now has bit 4 set. What's before it moves up over
  // it.
  marked = values & (0x10 * each_byte)
  point = marked.trailing_zeros() / 8
  (has_point, first) = (marked != 0, (marked & (0 -% marked)) >> 4)
  (before, through) = if has_point { (first -% 1, (first <<% 8) -% 1) } else { (0, 0) }
  digits = (values & ~through) | ((values & before) <<% 8)
  is_point = (values & through & ~before) == first *% ('.' ^ '0')
  are_digits = ((digits +% 0x76 * each_byte) | digits) & (0x80 * each_byte) == 0
  if not (is_point & are_digits & (size > Int(has_point))) { return none }

  // Both numbers are exact, so their quotient is the nearest float.
  pairs = (digits *% 10 +% (digits >> 8)) & 0x00ff_00ff_00ff_00ff
  fours = (pairs *% 100 +% (pairs >> 16)) & 0x0000_ffff_0000_ffff
  F64(u32.wrap(fours *% 10_000 +% (fours >> 32))) / divisors[point]
}

// `ends` has the place of each comma and newline, and `special` counts the quotes and the other
// control characters. A last line without a newline is given one.
type Marks { ends: List<Int> = [], lines: Int = 0, special: Int = 0, is_ascii: Bool }

simd fn marks_in(bytes: [u8]) -> Marks {
  var marks = Marks { is_ascii: bytes.is_ascii() }
  marks.ends.reserve(bytes.size / 6)
  whole_blocks = bytes.size / 64 * 64
  for at in 0..whole_blocks by 64 { marks.add_block(bytes[at..at + 64], at) }

  var last = [u8(' '); 64]
  last[..bytes.size - whole_blocks].copy_from(bytes[whole_blocks..])
  if bytes.last() is some(byte) and byte != '\n' { last[bytes.size - whole_blocks] = '\n' }
  marks.add_block(last, whole_blocks)
  marks
}

inline fn Marks.add_block(edit self, block: [u8], at: Size) {
  require block.size == 64

  newlines = masks.bitmask_x64(k => block[k] == '\n')
  special = masks.bitmask_x64(k => (block[k] < ' ') | (block[k] == '"') | (block[k] == 0x7f))
  @lines += newlines.count_ones()
  @special += (special & ~newlines).count_ones()
  var ends = newlines | masks.bitmask_x64(k => block[k] == ',')
  while ends != 0 {
    @ends.push(at + ends.trailing_zeros())
    ends &= ends - 1
  }
}
