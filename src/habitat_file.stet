// Reads a large grid's file a piece at a time on all cores, so that its text is never all in
// memory.
import cores
import io
import ./habitat { Habitat, Header }
import ./share_words { NoData }
import ./shares { Shares }

const usual_piece_size = 128 * 1024

// Each piece is read with this many bytes more, to find the end of its last word.
const overlap = 512

// The file can't be read in pieces, though it may be a good grid.
type Unsuitable {}

fn header_of(file: io.File, size: Int) -> Header {
  bytes = file.read_exact(0, size) else fail Unsuitable {}
  whole_words = bytes[..bytes.find_last_where(byte => byte.is_space()) else 0]
  text = whole_words.utf8() else fail Unsuitable {}
  header = Header.read(text)
  if header.size == text.size { fail Unsuitable {} }
  header
}

// Reads from the first space at or after `start` to the first at or after `end`. So pieces that
// meet have each word once between them.
fn shares_between(file: io.File, start: Int, end: Int, file_size: Int, no_data: NoData) -> Shares {
  bytes = file.read_exact(start, min(end + overlap, file_size) - start) else fail Unsuitable {}
  first = bytes.find_where(byte => byte.is_space()) else bytes.size
  beyond = bytes[min(end - start, bytes.size)..]
  if beyond.find_where(byte => byte.is_space()) is some(length) {
    return share_words.parse(bytes[first..end - start + length], no_data)
  }

  if start + bytes.size < file_size { fail Unsuitable {} }
  share_words.parse(bytes[first..], no_data)
}

fn read_pieces(file: io.File, piece_size: Int) -> Habitat {
  file_size = file.size()
  header = header_of(file, min(overlap, file_size))
  no_data = header.no_data()

  // The first piece starts at the line feed that ends the header.
  if header.size == 0 { fail Unsuitable {} }
  first = header.size - 1
  starts = List.filled_by((file_size - first).ceil_div(piece_size), k => first + k * piece_size)
  header.habitat(
    cores.fold(
      starts,
      :in_order,
      Shares.with_room(min(header.cell_count(), file_size / 2)),
      start => shares_between(file, start, start + piece_size, file_size, no_data),
      (edit all, take piece) => all.append(piece),
    )
  )
}

// Returns none for a small file, a pipe, or anything wrong or unusual. The caller then reads the
// file whole, which finds the same grid or says what's wrong.
pub fn read_large(path: Path, piece_size: Int = usual_piece_size) -> Habitat? {
  {
    stat = try io.stat(path)
    if stat.kind != :file or stat.size <= piece_size { return none }
    file = io.open(path)
    file.fail_if_changed(() => read_pieces(file, piece_size))
  } catch _ {
    none
  }
}
