fn drawn(route: [Plot], focus: Size, size: (Int, Int)) -> List<Text> {
  var frame = Frame.new(size)
  draw(edit frame, route, focus, at => Tile { text: if at == focus { " @ " } else { " o " } })
  frame.text().lines().map(line => copy line.trim_end())
}

test "an empty plot is left blank" {
  route = [
    Plot { row: 1, column: 1, stake: 1 },
    Plot { row: 1, column: 3, stake: 2 },
    Plot { row: 2, column: 2, stake: 3 },
  ]
  expect drawn(route, 2, (30, 3)) == ["       1   2   3", "row 1  o       o", "row 2      @"]
}

test "the plot in focus is in view, however far out it is" (route: List<Plot>, focus: u8) {
  if focus >= route.size { return }
  if route.count(plot => plot.row == route[focus].row and plot.column == route[focus].column) > 1 {
    return  // A field file can't put two plots in one place.
  }

  expect drawn(route, focus, (60, 5)).any(line => line.contains("@"))
}
