// Where each meaning goes on the map. Meanings take the cells of a honeycomb, so their cards can't
// overlap, and then trade places for as long as that untangles their links.
import random

pub const card_width = 148.0
pub const card_height = 56.0

const columns = 5
const column_width = 190.0
const row_height = 102.0

pub data Point { x: F64, y: F64 }

// A line between two cards, by their positions in the list. If it slopes, `upper` belongs above.
pub data Tie { upper: Int, lower: Int, slopes: Bool }

// The center of each card. The same input always gives the same map.
pub fn arrange(count: Size, ties: [Tie]) -> List<Point> {
  var cells = honeycomb(count), generator = random.new(1)

  // Each trade takes longer to judge in a dense web, so it gets fewer of them.
  trades = min(count * 600, 4_000_000 / (1 + ties.size * ties.size))
  for trade in 0..trades {
    (a, b) = (generator.below(count), generator.below(cells.size))
    before = clutter(cells[..count], ties, a, b)
    cells.swap(a, b)

    // Early on, a trade may make things somewhat worse, which lets a tangle work itself loose.
    tolerance = 9.0 * generator.float() * F64(trades - trade) / F64(trades)
    if clutter(cells[..count], ties, a, b) > before + tolerance { cells.swap(a, b) }
  }

  cropped(cells[..count])
}

pub fn map_width(points: [Point]) -> F64 { extent(points, point => point.x).1 + column_width / 2.0 }

pub fn map_height(points: [Point]) -> F64 { extent(points, point => point.y).1 + card_height }

// Rows of cells, about half as many again as there are cards.
fn honeycomb(count: Int) -> List<Point> {
  var cells = List<Point>()
  for row in 0..max(3, count.ceil_div(3)) {
    indent = row % 2
    for column in 0..columns - indent {
      cells.push(Point {
        x: (F64(column) + F64(indent) / 2.0) * column_width,
        y: F64(row) * row_height,
      })
    }
  }

  cells
}

// Moves the cards to the top left corner, less a margin.
fn cropped(points: [Point]) -> List<Point> {
  (left, _) = extent(points, point => point.x)
  (top, _) = extent(points, point => point.y)
  points.map(point => Point {
    x: point.x - left + column_width / 2.0,
    y: point.y - top + card_height,
  })
}

fn extent(points: [Point], coordinate: fn(Point) -> F64) -> (F64, F64) {
  values = points.map(coordinate)
  (values.min() else 0.0, values.max() else 0.0)
}

// How hard the map is to read, counting only what depends on where cards a and b are.
fn clutter(cards: [Point], ties: [Tie], a: Int, b: Int) -> F64 {
  var total = 0.0
  for tie in ties {
    if tie.touches(a) or tie.touches(b) {
      total += tie.strain(cards) + 5.0 * F64(ties.count(other => tie.crosses(other, cards)))
      for card in 0..cards.size { total += tie.hiding(card, cards) }
    } else {
      total += tie.hiding(a, cards) + tie.hiding(b, cards)
    }
  }

  total
}

fn Tie.touches(self, card: Int) -> Bool { @upper == card or @lower == card }

fn Tie.strain(self, cards: [Point]) -> F64 {
  across = (cards[@lower].x - cards[@upper].x) / column_width
  down = (cards[@lower].y - cards[@upper].y) / row_height

  // Cards that are side by side leave little room to see the line between them.
  crowding = if down == 0.0 and across.abs() < 1.5 { 2.0 } else { 0.0 }
  misleading = if @slopes and down <= 0.0 { 6.0 - 3.0 * down } else { 0.0 }
  across * across + down * down + crowding + misleading
}

// A line that passes behind a card looks like two links to it, so that costs the most.
fn Tie.hiding(self, card: Int, cards: [Point]) -> F64 {
  if card >= cards.size or @touches(card) { return 0.0 }
  if passes_behind(cards[@upper], cards[@lower], cards[card]) { 20.0 } else { 0.0 }
}

fn passes_behind(from: Point, to: Point, card: Point) -> Bool {
  (across, down) = ((to.x - from.x).abs(), (to.y - from.y).abs())
  (from.x + to.x - 2.0 * card.x).abs() < across + card_width
    and (from.y + to.y - 2.0 * card.y).abs() < down + card_height
    and 2.0 * side(from, to, card).abs() < across * card_height + down * card_width
}

fn Tie.crosses(self, other: Tie, cards: [Point]) -> Bool {
  @separates(other, cards) and other.separates(self, cards)
}

fn Tie.separates(self, other: Tie, cards: [Point]) -> Bool {
  from = cards[@upper]
  to = cards[@lower]
  side(from, to, cards[other.upper]) * side(from, to, cards[other.lower]) < 0.0
}

// Its sign says which side of the line the point is on.
fn side(from: Point, to: Point, point: Point) -> F64 {
  (to.x - from.x) * (point.y - from.y) - (to.y - from.y) * (point.x - from.x)
}
