// Breaks a row of trays into bands that fit across the paper.
import ./spans { Span }

// The bands are no longer than their number needs, so that a short row is shared out evenly.
pub fn bands_of(tray_count: Size, most: Int) -> List<Span> {
  require tray_count >= 1 and most >= 1
  claim every band in result { band.size() <= most }

  // Read in order, the bands have every tray exactly once, from left to right.
  claim result.first()?.first == 0 and result.last()?.last == tray_count - 1
  claim every at in 1..result.size { result[at].first == result[at - 1].last + 1 }

  size = tray_count.ceil_div(tray_count.ceil_div(most))
  List.filled_by(tray_count.ceil_div(size), at => Span {
    first: at * size,
    last: min((at + 1) * size, tray_count) - 1,
  })
}

expect bands_of(3, 4) == [Span { first: 0, last: 2 }]
expect bands_of(31, 15).map(band => band.size()) == [11, 11, 9]
