import random
import system { FakeDisk }
import ./samples

with Fs, Disk, FileInfo, FileControl = FakeDisk.new()

fn text_of(grid: Habitat, edit rng: random.Rng) -> Text {
  var text = "ncols {grid.columns}\nnrows {grid.rows}\nxllcorner {grid.southwest.x}\n"
  text.add("yllcorner {grid.southwest.y}\ncellsize {grid.cell_size}")
  for index, share in grid.shares.list() {
    text.add(if index % grid.columns == 0 { "\n" } else if rng.chance(0.1) { " \t " } else { " " })
    text.add(if share == 0.0 and rng.chance(0.5) { "-9999" } else { "{share}" })
  }

  text.add(if rng.chance(0.5) { "\n" } else { "" })
  text
}

test "a grid that's read in pieces is the one that was written" (seed: u32) {
  var rng = random.new(seed)
  grid = samples.patchy_country(edit rng)
  text = text_of(grid, edit rng)
  if grid.shares.count() == 1 or text.size < 100 { return }
  io.save("grid.asc", text)
  expect read_large("grid.asc", rng.between(7, 99)) == grid
}

test "a damaged grid that's read in pieces is the one that's read whole" (position: u8, byte: u8) {
  var rng = random.new(1)
  var bytes = text_of(samples.open_country(10, 10), edit rng).into_bytes()
  bytes[Int(position)] = byte
  io.save("grid.asc", bytes)
  whole: Habitat? = if bytes.utf8() is some(text) {
    habitat.parse(text) catch _ { none }
  } else {
    none
  }

  expect read_large("grid.asc", 50) == whole
}

test "a very long word or header is left to be read whole" {
  header = "ncols 2\nnrows 1\nxllcorner 0\nyllcorner 0\ncellsize 1\n"
  text = each(
    "{header}1 0.5{"0".repeat(2 * overlap)}\n",
    "{header}{"\n".repeat(overlap)}nodata_value 1\n1 0.5\n",
  )

  io.save("grid.asc", text)
  expect read_large("grid.asc", 50) is none
  expect habitat.parse(text).share(1, 0) == 0.5
}
