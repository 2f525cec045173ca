// Reads a small city, converts and turns it, and compares three stations from downtown's side.
import hexmap { Grid, Hex, HexMap, Layout }

fn show(demand: Int?) -> Text {
  if demand is some(rides) { "{rides}".pad_start(4) } else { "   ." }
}

fn show_all(cells: [Int?]) -> Text { cells.map(cell => show(cell)).join("") }

fn print_grid(title: Str, grid: Grid<Int>) {
  Console.print(title)
  for y, row in grid.cells().chunks(grid.width) {
    indent = if grid.layout == :odd_rows and y % 2 == 1 { "  " } else { "" }
    Console.print("{indent}{show_all(row)}")
  }

  Console.print("")
}

fn cell_at(column: Int, row: Int) -> Hex {
  Layout.odd_rows.hex_at(column, row) else panic("these slots are in range")
}

fn main() {
  // Rides in an hour. The bay in the northeast isn't on the map, and the park really has no demand.
  rides: List<List<Int?>> = [
    [3, 8, 9, none, none],
    [11, 31, 35, 12, none],
    [9, 33, 90, 38, 10],
    [7, 30, 0, 14, 4],
    [1, 6, 8, 5, 2],
  ]

  city = HexMap.from_cells(:odd_rows, 5, 5, rides.flatten())
  print_grid("The source, with odd rows staggered:", city.to_grid(:odd_rows))
  print_grid("As an array in slanted coordinates:", city.to_grid(:slanted_rows))
  print_grid("Turned 60 degrees clockwise:", city.turned(1).to_grid(:odd_rows))

  names = ["West", "Harbor", "South"]
  stations = [cell_at(0, 2), cell_at(3, 1), cell_at(2, 4)]
  around = city.neighborhoods(stations, 1, downtown: cell_at(2, 2), facing: city.ring_start())
  Console.print("Each station, and then its neighbors clockwise from the one toward downtown:")
  for i, name in names {
    Console.print(
      "{name.pad_end(7)}{show_all(around.list(i))}   turned {60 * around.turns[i]} degrees"
    )
  }
}
