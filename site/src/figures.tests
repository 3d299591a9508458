import test_tabs { css }
import ./helpers { small_test_at_10m, type_run }

with test_tabs

// Back and forth, the totals are 7, 4, 7, 6 at 4 m, and 2, 2, 4, 3, 4, 3, 4, 2 at 8 m.
test "every width is listed, with its CV for both ways of driving" {
  tab = small_test_at_10m("1 2 4 3 2")
  tab.click("The CV at every width")
  expect tab.texts(css(".every-width tbody tr"))
    == ["4 m 20.5% ✗ 16.7% ✗", "6 m 20.5% ✗ 0.0% ✓", "8 m 28.9% ✗ 23.6% ✗", "10 m 42.5% ✗ 42.5% ✗"]
}

// The two runs average to 1, 2.5, 4, 3 and 2, where the 2.5 is an estimate.
test "the workings show each tray once for each pass" {
  tab = small_test_at_10m("2 x 4 3 1")
  tab.click("Add a run")
  type_run(tab, 2, "0 x 4 3 3")
  tab.type("Pass width", "3")
  tab.click("How the overlap adds up")
  expect tab.texts(css(".workings tbody tr")) == [
    "2 m left 1.00 + ≈2.50 3.50 −16%",
    "centre 4.00 4.00 −4%",
    "2 m right 3.00 + 2.00 5.00 +20%",
    "4 m right 2.00 + 3.00 5.00 +20%",
    "6 m right 4.00 4.00 −4%",
    "8 m right ≈2.50 + 1.00 3.50 −16%",
  ]
  expect tab.has_text(
    css(".ledger"),
    "hold 12.50 g in an average run. The field repeats after 2 passes",
  )
  expect tab.has_text(css(".ledger"), "come to 12.50 g a pass")

  tab.click("Circling")
  expect tab.texts(css(".workings tbody tr"))
    == ["2 m left 2.00 + ≈2.50 4.50 +8%", "centre 4.00 4.00 −4%", "2 m right 3.00 + 1.00 4.00 −4%"]
  expect tab.has_text(css(".ledger"), "after 1 pass, and the totals below come to 12.50 g")
}
