import system { FakeDisk }
import ./cameras { Cameras }
import ./samples

with Fs, Disk, FileInfo, FileControl = FakeDisk.new()

fn plain_raster(habitat: Habitat, homes: [F64]) -> Text {
  var text = header(habitat)
  for index, share in habitat.shares.list() {
    if share == 0.0 { text.add("-9999") } else { text.add("{homes[index]}") }
    text.push(if (index + 1) % habitat.columns == 0 { '\n' } else { ' ' })
  }

  text
}

test "the raster lies on the habitat's grid, with no data where there's no habitat" {
  habitat = samples.country(3, [1.0, 0.0, 0.5, 1.0, 1.0, 0.0])
  expect plain_raster(habitat, [0.25, 0.0, 1.5, 0.0, 1e-30, 0.0]) == """
    ncols 3
    nrows 2
    xllcorner 612000
    yllcorner 4731000
    cellsize 1000
    NODATA_value -9999
    0.25 -9999 1.5
    0 1e-30 -9999

    """
}

test "strips and batches make up the plain raster, whichever way it's written" {
  (columns, rows) = each((1, 1), (16, 16), (3, 200), (257, 100), (3100, 17))

  // Runs of 50 columns have no habitat, and so does every seventh cell.
  habitat = samples.country(columns, List.filled_by(columns * rows, index => {
    if index % columns % 150 >= 100 { 0.0 } else { F64((index + 1) % 7) / 8.0 }
  }))

  homes = samples.lone_homes(habitat)
  expected = plain_raster(habitat, samples.cells_of(homes, habitat))
  var written = List<u8>()
  write(habitat, homes, bytes => written.extend(bytes))
  expect written.utf8() == expected
  file_changes.save_by_writer("homes.asc", (edit file) => {
    expect map.draw(habitat, save(habitat, homes, edit file), Cameras())
      == map.draw(habitat, Squares.of(habitat, homes), Cameras())
  })

  expect io.read_text("homes.asc") == expected
}
