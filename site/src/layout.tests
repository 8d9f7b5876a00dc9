fn tree(count: Int) -> List<Tie> {
  List.filled_by(count - 1, i => Tie { upper: i / 2, lower: i + 1, slopes: true })
}

test "cards stay on the map, and clear of each other" {
  count = each(1, 2, 7, 20)
  cards = arrange(count, tree(count))
  expect cards.size == count
  for i, card in cards {
    expect card_width / 2.0 <= card.x <= map_width(cards) - card_width / 2.0
    expect card_height / 2.0 <= card.y <= map_height(cards) - card_height / 2.0
    expect cards[..i].all(
      other => (other.x - card.x).abs() > card_width or (other.y - card.y).abs() > card_height
    )
  }
}

test "a small tree has its broader meanings on top, and no line behind a card" {
  cards = arrange(7, tree(7))
  for tie in tree(7) {
    expect cards[tie.upper].y < cards[tie.lower].y
    for card in 0..7 { expect tie.hiding(card, cards) == 0.0 }
  }
}

test "a line passes behind only the cards that are in its way" {
  (from, to) = (Point { x: 0.0, y: 0.0 }, Point { x: 400.0, y: 200.0 })
  expect passes_behind(from, to, Point { x: 280.0, y: 100.0 })
  expect not passes_behind(from, to, Point { x: 340.0, y: 100.0 })
  expect not passes_behind(from, to, Point { x: 600.0, y: 300.0 })
}
