import ./overlap { Driving, Width }

fn stripes(pattern: [Int], driving: Driving, width: Width, limit: Size) -> List<Stripe> {
  route = Route { driving, width }
  stripes_of_pass(route.overlap(pattern), route, pattern.size, limit)
}

test "a spot that's exactly at the limit isn't a stripe, and one just past it is" {
  expect stripes([850, 1150], :circling, 2, 15) == []
  expect stripes([849, 1151], :circling, 2, 15).map(stripe => stripe.worst) == [-16, 16]
}

test "a stripe that crosses the join between two passes is one stripe" {
  // The average is 8, and the two 4s end up side by side.
  expect stripes([4, 9, 11, 11, 9, 4], :circling, 6, 20) == [
    Stripe { shade: :light, size: 2, centre: 6, worst: -50 },
    Stripe { shade: :heavy, size: 2, centre: 0, worst: 38 },
  ]
}

test "driving back and forth, a lopsided pattern has one light join and one heavy one" {
  // The totals are 3, 3, 4, 5, 5, 4.
  expect stripes([1, 2, 4, 3, 2], :back_and_forth, 3, 15) == [
    Stripe { shade: :light, size: 2, centre: -3, worst: -25 },
    Stripe { shade: :heavy, size: 2, centre: 3, worst: 25 },
  ]
  expect stripes([1, 2, 4, 3, 2], :circling, 3, 15) == []
}

// A stripe on a join is shared by two passes when driving back and forth, so each has half of it.
test "the listed stripes add up to all the striped ground" (
  row: List<u8>,
  pick: u8,
  driving: Driving,
) {
  pattern = [1] + row.first_items(40).map(weight => Int(weight))
  route = Route { driving, width: 1 + Int(pick) % pattern.size }
  totals = route.overlap(pattern)
  striped_spots =
    totals.count(total => 5 * (total * totals.size - totals.sum()).abs() > totals.sum())
  halves = stripes(pattern, driving, route.width, 20).sum(stripe => {
    is_shared = driving is :back_and_forth and stripe.centre.abs() == route.width
    if is_shared { stripe.size } else { 2 * stripe.size }
  })

  expect halves * driving.passes_per_repeat == 2 * striped_spots
}
