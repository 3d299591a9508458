// Gathers neighbouring numbers into ranges, such as the widths that meet a target.

// The numbers from `first` to `last`, with both included.
pub data Span { first: Int, last: Int } where first <= last

pub fn Span.size(self) -> Int { @last - @first + 1 }

pub spec fn covers(spans: [Span], number: Int) -> Bool {
  spans.any(span => span.first <= number <= span.last)
}

// Whether the spans are in order, with a gap after each.
pub spec fn are_apart(spans: [Span]) -> Bool {
  every later in 0..spans.size {
    every earlier in 0..later { spans[earlier].last + 1 < spans[later].first }
  }
}

// The spans of the positions whose mark is true, in order. The first mark is at `start`.
pub fn marked_spans(marks: [Bool], start: Int) -> List<Span> {
  claim every at, mark in marks { mark == covers(result, start + at) }
  claim every span in result { start <= span.first and span.last < start + marks.size }

  // Two spans never touch, so each is as long as it can be.
  claim are_apart(result)

  var spans = List<Span>()
  for at, mark in marks {
    if not mark { continue }
    position = start + at
    if edit spans.last() is some(latest) and latest.last == position - 1 {
      latest.last = position
    } else {
      spans.push(Span { first: position, last: position })
    }
  }

  spans
}

expect marked_spans([], 0) == []

expect marked_spans([true, true, false, true], 5)
  == [Span { first: 5, last: 6 }, Span { first: 8, last: 8 }]
