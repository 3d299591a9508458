// Finds the catches that are far from those of the same tray in a setting's other runs.
//
// A median may be halfway between two catches, so each is kept doubled, and nothing is rounded.
import ./entry { Catch }
import ./estimate { Tray }
import ./sheet { Cell }

pub data OddCatch { cell: Cell, weight: Catch, twice_median: Int }

// A tray's catches in the counted runs. An estimate isn't one.
pub fn weighed_at(counted: [List<Tray>?], tray: Size) -> List<Int> {
  require every known in counted {
    if known is some(run) { tray < run.size }
  }

  claim every weight: Catch {
    result.count(own => own == weight) == counted.count(
      known => known is some(run) and run[tray] == Tray { weight, is_estimated: false }
    )
  }

  counted.filter_map(known => if known is some(run) and not run[tray].is_estimated {
    some(Int(run[tray].weight))
  } else {
    none
  })
}

// Whether this would be at `rank` if the weights were put in order, counting from 0.
spec fn has_rank(weights: [Int], weight: Int, rank: Int) -> Bool {
  weights.count(other => other < weight) <= rank < weights.count(other => other <= weight)
}

fn ranked(weights: [Int], rank: Int) -> Int {
  require 0 <= rank < weights.size
  claim has_rank(weights, result, rank)

  weights.sorted()[rank]
}

// The sum of the middle two weights, which for an odd number are the same one.
fn twice_median(weights: [Int]) -> Int? {
  claim (result is none) == weights.is_empty()
  claim if result is some(twice) {
    any low in weights {
      has_rank(weights, low, (weights.size - 1) / 2)
        and has_rank(weights, twice - low, weights.size / 2)
    }
  }

  if weights.is_empty() { return none }
  ranked(weights, (weights.size - 1) / 2) + ranked(weights, weights.size / 2)
}

// Whether a cell has a weighed catch of a counted run, and it differs from its tray's median by
// more than a third of every median in the row.
pub spec fn is_odd(counted: [List<Tray>?], tray_count: Size, run: Int, tray: Int) -> Bool {
  counted[run] is some(trays)
    and not trays[tray].is_estimated
    and twice_median(weighed_at(counted, tray)) is some(own)
    and every other in 0..tray_count {
      if twice_median(weighed_at(counted, other)) is some(median) {
        3 * (2 * trays[tray].weight - own).abs() > median
      }
    }
}

// `counted` has the trays of each of a setting's runs, which are none unless it's counted.
pub fn odd_catches(counted: [List<Tray>?], tray_count: Size) -> List<OddCatch> {
  require every known in counted {
    if known is some(run) { run.size == tray_count }
  }

  // Just the odd catches are listed, each with what was weighed and its tray's median.
  claim every run in 0..counted.size {
    every tray in 0..tray_count {
      if is_odd(counted, tray_count, run, tray) {
        any odd in result { odd.cell == Cell { run, tray } }
      }
    }
  }

  claim every odd in result {
    odd.cell.run < counted.size
      and odd.cell.tray < tray_count
      and is_odd(counted, tray_count, odd.cell.run, odd.cell.tray)
      and counted[odd.cell.run] is some(trays)
      and odd.weight == trays[odd.cell.tray].weight
      and twice_median(weighed_at(counted, odd.cell.tray)) == odd.twice_median
  }

  // A catch is never called odd unless another run weighed something else in that tray.
  claim every odd in result {
    any other in weighed_at(counted, odd.cell.tray) { other != odd.weight }
  }

  // Each is there once, by run and then from the left.
  claim every at in 1..result.size { is_before(result[at - 1].cell, result[at].cell) }

  medians = List.filled_by(tray_count, tray => twice_median(weighed_at(counted, tray)))
  largest = medians.filter_map(median => median).max() else return []
  var found = List<OddCatch>()
  for run, known in counted {
    trays = known else continue
    for tray, own in trays {
      if not own.is_estimated
          and medians[tray] is some(median)
          and 3 * (2 * own.weight - median).abs() > largest {
        found.push(OddCatch { cell: Cell { run, tray }, weight: own.weight, twice_median: median })
      }
    }
  }

  found
}

spec fn is_before(a: Cell, b: Cell) -> Bool {
  a.run < b.run or (a.run == b.run and a.tray < b.tray)
}
