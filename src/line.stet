// Part of a line of the raster.
import ./digits { Digits, no_data_size, no_data_text }
import ./tiles { Row, side }

// No number takes more than this with its sign and its space.
pub const max_cell_bytes = 26

// Where the line is in a buffer that it shares with others. Each cell has a space after it.
pub type Line { start: Size, end: Size }

pub fn Line.new(start: Size) -> Line { Line { start, end: start } }

pub fn Line.bytes(self, buffer: [u8]) -> [u8] { buffer[@start..@end] }

// Turns the last cell's space into a line feed.
pub fn Line.finish(self, edit buffer: [u8]) { buffer[@end - 1] = '\n' }

pub fn Line.add_no_data(edit self, count: Int, edit buffer: [u8]) {
  for cell in 0..count {
    buffer.store_le64(@end + cell * (no_data_size + 1), no_data_text)
  }

  @end += count * (no_data_size + 1)
}

// Adds the first `count` cells of a tile's row.
pub fn Line.add_cells(
  edit self,
  text: Digits,
  row: Int,
  homes: Row,
  count: Int,
  edit buffer: [u8],
) {
  require 0 <= row < side, 0 <= count <= side

  var at = @end
  for k in 0..count {
    at += write_cell(text, row * side + k, homes[k], edit buffer[at..at + max_cell_bytes])
  }

  @end = at
}

// Returns the size of the cell's text with its space.
inline fn write_cell(text: Digits, index: Int, number: F64, edit cell: [u8]) -> Int {
  claim if text.is_no_data(index) { result == 6 and cell[..6] == "-9999 " }

  (offset, exponent) = (Int(text.offsets[index]), text.exponents[index])
  if exponent == digits.unsure { return write_slowly(number, edit cell) }
  cell.store_le64(0, text.heads[index])
  cell.store_le64(offset, text.tails.load_le64(digits.middle_at(index)))
  cell.store_le64(offset + 8, text.tails.load_le64(digits.low_at(index)))
  var size = Int(text.sizes[index])
  if exponent != 0 { size = add_exponent(exponent, size, edit cell) }
  cell[size] = ' '
  size + 1
}

// Returns the cell's new size.
fn add_exponent(exponent: u8, size: Int, edit cell: [u8]) -> Int {
  (cell[0], cell[1]) = (cell[1], '.')
  (cell[size], cell[size + 1], cell[size + 2]) = ('e', '-', '1')
  last = size + 2 + Int(exponent >= 10)
  cell[last] = '0' + exponent % 10
  last + 1
}

// Returns the size of the number with its space.
fn write_slowly(number: F64, edit cell: [u8]) -> Int {
  text = "{number} "
  cell[..text.size].copy_from(text)
  text.size
}
