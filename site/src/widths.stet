// Scores a pattern at every pass width, and finds the widths that meet a target.
import ./evenness { Tenths, is_cv_of, variation }
import ./overlap { Driving, Route, max_trays }
import ./spans { Span, covers, marked_spans }

// At a width of one tray, every pattern would overlap into one number and seem perfectly even.
pub const narrowest = 2

// The CV at each width from `narrowest` to the length of the row. Any wider, and there would be
// ground between the passes where no tray measured anything.
pub type Scores { pub readonly variations: List<Tenths> }

// Whether these are the CVs of this pattern, for this way of driving, and no width is missing.
pub spec fn Scores.are_of(self, pattern: [Int], driving: Driving) -> Bool {
  @variations.size == pattern.size - narrowest + 1
    and pattern.size <= max_trays
    and every at, score in @variations {
      is_cv_of(score, Route { driving, width: narrowest + at }.overlap(pattern))
    }
}

pub fn Scores.of(pattern: [Int], driving: Driving) -> Scores {
  require narrowest <= pattern.size <= max_trays and pattern.sum() > 0
  claim result.are_of(pattern, driving)

  Scores {
    variations: List.filled_by(
      pattern.size - narrowest + 1,
      at => variation(Route { driving, width: narrowest + at }.overlap(pattern)),
    ),
  }
}

pub fn Scores.at(self, width: Int) -> Tenths {
  require narrowest <= width < narrowest + @variations.size
  claim every at, score in @variations {
    if width == narrowest + at { result == score }
  }

  @variations[width - narrowest]
}

// The widths whose CV is no more than the target. A pattern often fails at some width and then
// passes again at a wider one, so there may be several spans.
pub fn Scores.meeting(self, target: Tenths) -> List<Span> {
  claim every at, score in @variations { (score <= target) == covers(result, narrowest + at) }

  claim every span in result {
    narrowest <= span.first and span.last < narrowest + @variations.size
  }

  marked_spans(@variations.map(score => score <= target), narrowest)
}

pub fn Scores.widest(self, target: Tenths) -> Int? {
  claim if result is some(width) {
    narrowest <= width < narrowest + @variations.size and @at(width) <= target
  }

  claim every at, score in @variations {
    if score <= target { narrowest + at <= (result else 0) }
  }

  narrowest + try @variations.find_last_where(score => score <= target)
}
