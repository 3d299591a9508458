import test_tabs { css }
import ./helpers { small_test_at_10m }

with test_tabs

// The totals from spot 0 are 3, 3, 4, 5, 5, 4, and the picture has the 13 spots from -4 to 8.
test "the crop is pale where it's starved and dark where it's overfed, and marked there" {
  tab = small_test_at_10m("1 2 4 3 2")
  tab.type("Pass width", "3")
  colours =
    [5, 7, 8].map(stop => tab.attribute(css("stop:nth-child({stop})"), "stop-color") else "")
  expect colours == ["hsl(71 56% 56%)", "hsl(96 44% 43%)", "hsl(121 56% 30%)"]

  // The first light stripe is on spots 0 and 1, just left of the middle tractor.
  expect tab.count(css(".stripe-mark.thin")) == 2 and tab.count(css(".stripe-mark")) == 4
  expect tab.attribute(css(".dimension + .thin"), "style") == "left: 30.77%; width: 15.38%;"
  expect tab.attribute(css(".drills + .pass + .returning"), "style") == "left: 26.92%;"
}

test "the width's arrow reaches from the middle tractor to the next" {
  tab = small_test_at_10m("1 2 4 3 2")
  tab.type("Pass width", "3")
  expect tab.attribute(css(".dimension"), "style") == "width: 23.08%;"
}
