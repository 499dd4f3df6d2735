// Draws the field from above, with row 1 at the top. A large field scrolls.
import extra/tui { Frame, Style }
import ./field { Plot }

// How one plot is drawn. The text is three cells wide.
pub data Tile { text: Str, style: Style = Style {} }

const label_style = Style { dim: true }

// Draws the part of the field around `route[focus]`. `tile` is given a position on the route.
pub fn draw(edit frame: Frame, route: [Plot], focus: Size, tile: fn(Size) -> Tile) {
  require focus < route.size

  var last_row = 1, last_column = 1
  for plot in route {
    last_row = max(last_row, plot.row)
    last_column = max(last_column, plot.column)
  }

  margin = "row {last_row} ".size
  pitch = max("{last_column}".size, 3) + 1
  rows = window(route[focus].row, last_row, frame.rows - 1)
  columns = window(route[focus].column, last_column, (frame.columns - margin) / pitch)
  for x in 0..columns.size {
    frame.put(margin + x * pitch, 0, "{columns.first + x}".pad_start(2), label_style)
  }

  for y in 0..rows.size { frame.put(0, y + 1, "row {rows.first + y}", label_style) }

  for at, plot in route {
    (x, y) = (plot.column - columns.first, plot.row - rows.first)
    if 0 <= x < columns.size and 0 <= y < rows.size {
      drawn = tile(at)
      frame.put(margin + x * pitch, y + 1, drawn.text, drawn.style)
    }
  }
}

data Window { first: Int, size: Int }

// Chooses as many of the numbers from 1 to `last` as there's room for, around `center`.
fn window(center: Int, last: Int, room: Int) -> Window {
  size = room.clamp(1, last)
  Window { first: (center - size / 2).clamp(1, last - size + 1), size }
}
