// Lays a network out so that linked boxes are near each other and none overlap. The same network
// always gets the same layout, so everyone is looking at the same picture.
import random

pub const box_height = 46.0

const gap = 22.0

// `x` and `y` are its center.
pub data Spot { x: F64, y: F64, width: F64 }

pub data Plan { spots: List<Spot>, width: F64, height: F64 }

// Each link is two positions in `widths`, which mustn't be empty. The network's longest side lies
// across the screen, unless it `is_upright`, which suits a phone.
pub fn plan(widths: [F64], links: [(Int, Int)], is_upright: Bool = false) -> Plan {
  // Boxes are wider than they're tall, and links need more room where each box has many.
  spread = max(1.0, F64(links.size) / F64(widths.size) / 1.2).sqrt()
  (link_width, link_height) = (spread * if is_upright { 110.0 } else { 165.0 }, spread * 105.0)

  var spots = List<Spot>()
  for i, point in turned_flat(untangled(widths.size, hops(widths.size, links))) {
    (x, y) = if is_upright { (point.y, point.x) } else { (point.x, point.y) }
    wanted = Spot { x: x * link_width, y: y * link_height, width: widths[i] }
    spots.push(nearest_free(wanted, spots))
  }

  framed(spots, if is_upright { 360.0 } else { 760.0 })
}

data Point { x: F64, y: F64 }

fn Point.distance(self, other: Point) -> F64 {
  (dx, dy) = (@x - other.x, @y - other.y)
  (dx * dx + dy * dy).sqrt()
}

// Two boxes, and how many links apart they are.
data Pair { a: Int, b: Int, hops: F64 }

fn hops(count: Size, links: [(Int, Int)]) -> List<Pair> {
  var neighbors = List.filled(count, List<Int>())
  for (a, b) in links {
    neighbors[a].push(b)
    neighbors[b].push(a)
  }

  var pairs = List<Pair>()
  for a in 0..count {
    away = hops_from(a, neighbors)

    // Parts that aren't joined are kept a few links apart.
    for b in 0..a { pairs.push(Pair { a, b, hops: away.get(b) else 3.0 }) }
  }

  pairs
}

fn hops_from(start: Int, neighbors: [List<Int>]) -> Map<Int, F64> {
  var away = Map<Int, F64>(), queue = Deque<(Int, F64)>()
  queue.push_back((start, 0.0))
  while queue.pop_front() is some((at, distance)) {
    if away.has(at) { continue }
    away[at] = distance
    for next in neighbors[at] { queue.push_back((next, distance + 1.0)) }
  }

  away
}

// A start can settle into a twisted shape, so this keeps the best of several, if there's time.
fn untangled(count: Size, pairs: [Pair]) -> List<Point> {
  starts = if count <= 40 { 8 } else { 1 }
  shapes = List.filled_by(starts, seed => settled(count, pairs, seed))
  shapes.min_by(points => strain(points, pairs)) else panic("there's at least one start")
}

// Nudges each pair toward its distance in links, by less in each round. This is Zheng, Pawar and
// Goodman's "Graph drawing by stochastic gradient descent".
fn settled(count: Size, pairs: [Pair], seed: Int) -> List<Point> {
  var rng = random.new(seed), order: List<Pair> = pairs, pull = 50.0
  var points = List.filled_by(count, _ => Point { x: rng.float(), y: rng.float() })
  while pull > 0.05 {
    rng.shuffle(edit order)
    for pair in order {
      (a, b) = (points[pair.a], points[pair.b])
      distance = max(a.distance(b), 0.001)
      share = min(pull / (pair.hops * pair.hops), 1.0) * (distance - pair.hops) / (2.0 * distance)
      (dx, dy) = ((a.x - b.x) * share, (a.y - b.y) * share)
      points[pair.a] = Point { x: a.x - dx, y: a.y - dy }
      points[pair.b] = Point { x: b.x + dx, y: b.y + dy }
    }

    pull *= 0.8
  }

  points
}

fn strain(points: [Point], pairs: [Pair]) -> F64 {
  pairs.sum(pair => (points[pair.a].distance(points[pair.b]) / pair.hops - 1.0).abs())
}

// Turns the shape so that its longest side lies across the screen.
fn turned_flat(points: [Point]) -> List<Point> {
  count = F64(points.size)
  (middle_x, middle_y) = (points.sum(p => p.x) / count, points.sum(p => p.y) / count)
  around = points.map(p => Point { x: p.x - middle_x, y: p.y - middle_y })
  tilt = around.sum(p => 2.0 * p.x * p.y).atan2(around.sum(p => p.x * p.x - p.y * p.y)) / 2.0
  (cos, sin) = (tilt.cos(), tilt.sin())
  around.map(p => Point { x: p.x * cos + p.y * sin, y: p.y * cos - p.x * sin })
}

// Spirals outward until there's room.
fn nearest_free(wanted: Spot, taken: [Spot]) -> Spot {
  var spot = wanted, turn = 0.0
  while taken.any(other => crowds(spot, other)) {
    turn += 0.5
    spot.x = wanted.x + 3.0 * turn * turn.cos()
    spot.y = wanted.y + 2.0 * turn * turn.sin()
  }

  spot
}

fn crowds(a: Spot, b: Spot) -> Bool {
  (a.x - b.x).abs() < (a.width + b.width) / 2.0 + gap and (a.y - b.y).abs() < box_height + gap
}

// Moves the spots to the middle of a frame. That has a least size, or a few words would be huge.
fn framed(spots: [Spot], least_width: F64) -> Plan {
  var left = spots[0].x, right = left, top = spots[0].y, bottom = top
  for spot in spots {
    (left, right) = (min(left, spot.x - spot.width / 2.0), max(right, spot.x + spot.width / 2.0))
    (top, bottom) = (min(top, spot.y), max(bottom, spot.y))
  }

  width = max(right - left + 2.0 * gap, least_width)
  height = max(bottom - top + box_height + 2.0 * gap, 380.0)
  (dx, dy) = ((width - left - right) / 2.0, (height - top - bottom) / 2.0)
  Plan { spots: spots.map(spot => Spot { ..spot, x: spot.x + dx, y: spot.y + dy }), width, height }
}

// Where a line from this box's center to another's leaves it, with a little room for an arrowhead.
pub fn Spot.edge_toward(self, other: Spot) -> (F64, F64) {
  (dx, dy) = (other.x - @x, other.y - @y)
  boxes_away = max(dx.abs() / (@width / 2.0 + 3.0), dy.abs() / (box_height / 2.0 + 3.0))
  (@x + dx / boxes_away, @y + dy / boxes_away)
}
