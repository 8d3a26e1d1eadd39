import ./chart { art_with, fastener, rivet, screw, seat }

test "features that are spread over two inventions don't anticipate a claim" {
  expect not Coverage(art_with([[seat], [screw]])).is_anticipated([seat, screw])
  expect Coverage(art_with([[seat], [rivet, screw, seat]])).is_anticipated([seat, screw])
  expect not Coverage(art_with([])).is_anticipated([seat])
}

test "one earlier feature can cover two claimed ones" {
  expect Coverage(art_with([[screw]])).is_anticipated([fastener, screw])
}
