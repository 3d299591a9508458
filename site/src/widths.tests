// A triangle is even at a width of half its base, and again at a quarter.
const triangle = [1, 2, 3, 4, 3, 2, 1]

test "every width from two trays to the whole row is scored" {
  // At 3 the totals are 6, 5, 5. At 5 they're 3, 3, 3, 4, 3, and at 6 they're 2, 2, 3, 4, 3, 2.
  expect Scores.of(triangle, :circling).variations == [0, 89, 0, 125, 280, 451]
}

test "a width that fails is left out, even between two that pass" {
  scores = Scores.of(triangle, :circling)
  expect scores.meeting(50) == [Span { first: 2, last: 2 }, Span { first: 4, last: 4 }]
  expect scores.widest(50) == 4
}

test "a CV that equals the target meets it" {
  scores = Scores.of(triangle, :circling)
  expect scores.meeting(125) == [Span { first: 2, last: 5 }]
  expect scores.widest(124) == 4
}

test "a lopsided pattern can be even when circling and not when driving back and forth" {
  pattern = [1, 2, 4, 3, 2]
  expect Scores.of(pattern, :circling).at(3) == 0
  expect Scores.of(pattern, :back_and_forth).at(3) == 205
}

test "no width may meet the target" {
  scores = Scores.of([0, 9, 0], :circling)
  expect scores.meeting(150) == [] and scores.widest(150) is none
}

test "a symmetric pattern scores the same both ways" (half: List<u8>, middle: u8) {
  side = [1] + half.first_items(30).map(weight => Int(weight))
  pattern = side + [Int(middle)] + side.reversed()
  expect Scores.of(pattern, :circling) == Scores.of(pattern, :back_and_forth)
}

test "the heaviest and longest rows don't overflow" {
  heaviest = 12 * 999_999
  expect Scores.of(List.filled(max_trays, heaviest), :back_and_forth).at(max_trays) == 0
  spike = [heaviest] + List.filled(max_trays - 1, 0)
  expect Scores.of(spike, :back_and_forth).at(max_trays) == 12_207
}
