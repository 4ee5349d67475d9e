// Shows the expected homes as a map for the terminal, and as a raster for a GIS.
import ./cameras { Cameras }
import ./habitat { Habitat }
import ./report { rounded }

// A square is two characters wide, so this many fit in 80 columns with the frame.
const max_squares = 39

// Each shade is for densities below a multiple of the overall one. Land that no camera watches is
// at the overall density, so that's kept well inside one shade.
table Shade | mark: Str | below: F64? {
  sparse    | "·"       | 0.5
  average   | "░"       | 1.5
  raised    | "▒"       | 3.0
  high      | "▓"       | 6.0
  highest   | "█"       | none
}

fn Shade.of(multiple: F64) -> Shade {
  Shade.all.first_where(shade => shade.below is some(limit) and multiple < limit) else :highest
}

// A group of cells that's drawn as one.
data Square { homes: F64 = 0.0, shares: F64 = 0.0, has_camera: Bool = false }

fn squares_of(habitat: Habitat, homes: [F64], cameras: Cameras, scale: Int) -> List<List<Square>> {
  blank_row = List.filled(habitat.columns.ceil_div(scale), Square {})
  var squares = List.filled(habitat.rows.ceil_div(scale), blank_row)
  for index in 0..habitat.shares.count() {
    share = habitat.shares.at(index)
    edit square = squares[index / habitat.columns / scale][index % habitat.columns / scale]
    square.homes += homes[index]
    square.shares += share
  }

  for _, camera in cameras {
    if not camera.ever_worked() { continue }
    (column, row) = habitat.cell_at(camera.position)
    squares[row / scale][column / scale].has_camera = true
  }

  squares
}

fn legend(density: F64) -> Text {
  entries = Shade.all.map(shade => {
    limit = shade.below else return "{shade.mark} more"
    "{shade.mark} under {rounded(limit * density)}"
  })

  entries.join("   ")
}

pub fn draw(habitat: Habitat, homes: [F64], cameras: Cameras) -> Text {
  require homes.size == habitat.shares.count()

  scale = max(habitat.columns, habitat.rows).ceil_div(max_squares)
  homes_per_cell = homes.sum() / habitat.shares.sum()
  edge = "──".repeat(habitat.columns.ceil_div(scale))
  var text = "Expected homes per 100 km² of habitat\n┌{edge}┐\n"
  for row in squares_of(habitat, homes, cameras, scale) {
    text.add("│")
    for square in row {
      mark = if square.shares == 0.0 {
        " "
      } else {
        Shade.of(square.homes / square.shares / homes_per_cell).mark
      }

      text.add("{mark}{if square.has_camera { "+" } else { mark }}")
    }

    text.add("│\n")
  }

  km = rounded(F64(scale) * habitat.cell_size / 1000.0)
  text.add("└{edge}┘\n{legend(100.0 * homes_per_cell / habitat.cell_km2())}\n")
  text.add("+ is a camera, and blank isn't habitat. North is up. Two characters are {km} km.\n")
  text
}

// An Esri ASCII raster on the habitat's own grid, so that the cells of any zone add up to its
// animals.
pub fn raster(habitat: Habitat, homes: [F64]) -> Text {
  require homes.size == habitat.shares.count()

  var text = """
    ncols {habitat.columns}
    nrows {habitat.rows}
    xllcorner {habitat.southwest.x}
    yllcorner {habitat.southwest.y}
    cellsize {habitat.cell_size}
    NODATA_value -9999

    """
  for index in 0..habitat.shares.count() {
    share = habitat.shares.at(index)
    if share == 0.0 { text.add("-9999") } else { text.add("{homes[index]}") }
    text.push(if (index + 1) % habitat.columns == 0 { '\n' } else { ' ' })
  }

  text
}
