import ./catalog

fn triplet() -> Design { Design.new(catalog.triplet()) }

test "setting a cell changes that cell alone" {
  column = each(Column.all)
  edited = triplet().after(:set(:surface(2, column), 1.75))
  for row, surface in triplet().lens.surfaces {
    for other in Column.all {
      expected = if row == 2 and other == column { 1.75 } else { surface.get(other) }
      expect edited.value(:surface(row, other)) == expected
    }
  }
}

test "a number that makes no sense is refused" {
  (cell, value) = each(
    (Cell.surface(0, :width), 0.0),
    (:surface(0, :blue), 0.99),
    (Cell.surface(0, :curvature), F64.nan()),
    (Cell.surface(0, :distance), F64.infinity()),
    (:beam, -1.0),
    (:field, 90.0),
  )
  expect triplet().after(:set(cell, value)) fails :out_of_range(_)
}
