// Why sorting the plots, and turning every second row around, gives a route that winds.
part of field

spec fn plots_of(plantings: [Planting]) -> [Plot] { plantings.map(planting => planting.plot) }

spec fn is_by_place(plantings: [Planting]) -> Bool {
  every at in 1..plantings.size {
    (a, b) = (plantings[at - 1].plot, plantings[at].plot)
    a.row < b.row or (a.row == b.row and a.column < b.column)
  }
}

spec fn is_one_row(row: [Planting]) -> Bool {
  row.size > 0 and every at in 1..row.size {
    row[at].plot.row == row[0].plot.row and row[at - 1].plot.column < row[at].plot.column
  }
}

proof fn rows_are_in_order(by_place: [Planting]) {
  require is_by_place(by_place)
  decreases by_place.size

  spec rows = by_place.chunks_by(planting => planting.plot.row)
  claim every row in rows { is_one_row(row) }
  claim every at in 1..rows.size { rows[at - 1][0].plot.row < rows[at][0].plot.row }
  claim by_place.size == 0 or rows[0][0] == by_place[0]

  if by_place.size > 0 { rows_are_in_order(by_place[rows[0].size..]) }
}

proof fn add_row(route: [Plot], row: [Plot], is_heading_back: Bool) {
  require winds(route) and row.size > 0
  require route.size == 0 or route[route.size - 1].row < row[0].row
  require is_heading_back == (route.size > 0 and not ends_heading_back(route))
  require every at in 1..row.size {
    (from, to) = (row[at - 1], row[at])
    from.row == to.row
      and if is_heading_back { to.column < from.column } else { from.column < to.column }
  }

  decreases row.size

  claim winds(route + row) and ends_heading_back(route + row) == is_heading_back

  if row.size > 1 { add_row(route, row[..row.size - 1], is_heading_back) }
}
