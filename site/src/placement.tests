fn expect_tidy(laid: Plan) {
  for i, a in laid.spots {
    expect a.width / 2.0 <= a.x <= laid.width - a.width / 2.0
    expect box_height / 2.0 <= a.y <= laid.height - box_height / 2.0
    for b in laid.spots[..i] {
      expect (a.x - b.x).abs() >= (a.width + b.width) / 2.0 or (a.y - b.y).abs() >= box_height
    }
  }
}

test "no box overlaps another or leaves the frame" (size: u8, pairs: List<(u8, u8)>) {
  count = Int(size) % 20 + 1
  links = pairs.map(((a, b)) => (Int(a) % count, Int(b) % count))
  laid = plan(List.filled_by(count, i => 60.0 + F64(i) * 10.0), links)
  expect laid.spots.size == count
  expect_tidy(laid)
}

test "a chain is laid out in order, across the screen" {
  spots = plan([80.0; 4], [(0, 2), (2, 3), (3, 1)]).spots
  order = [0, 1, 2, 3].sorted_by(i => spots[i].x)
  expect order == [0, 2, 3, 1] or order == [1, 3, 2, 0]
  expect (spots[0].y - spots[1].y).abs() < box_height
}

test "a line starts just outside its box" {
  spot = Spot { x: 0.0, y: 0.0, width: 94.0 }
  expect spot.edge_toward(Spot { ..spot, x: 200.0, y: 8.0 }) == (50.0, 2.0)
  expect spot.edge_toward(Spot { ..spot, y: -104.0 }) == (0.0, -26.0)
}

test "an upright chain runs down the screen" {
  spots = plan([80.0; 3], [(0, 1), (1, 2)], is_upright: true).spots
  expect (spots[0].x - spots[2].x).abs() < 80.0
    and (spots[0].y - spots[2].y).abs() > 2.0 * box_height
}
