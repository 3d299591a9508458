import test_tabs { css, open_tab }
import ./helpers { averages, enter, small_test_at_10m, type_run }

with test_tabs

test "a wheel's tray shows an estimate from its neighbours, and can't be typed in" {
  tab = open_tab("/")
  tab.type("Run 1, 2 m left", "10")
  tab.type("Run 1, centre", "14")
  tab.type("Run 1, 2 m right", "20")
  tab.press("enter")
  expect tab.texts(css(".run:first-child .estimate")) == ["≈12.0", "≈17.0"]
  expect not tab.is_visible("Run 1, 1 m left") and tab.is_visible("Run 1, 2 m left")
}

test "just the trays that are left out are hatched, and show no weight until there's an estimate" {
  tab = small_test_at_10m("1 2 4 x")
  tab.click("Wheel at 2 m left")
  expect tab.attribute("Wheel at 2 m left", "aria-pressed") == "true"
  expect tab.attribute("Wheel at centre", "aria-pressed") == "false"
  expect tab.texts(css(".run .estimated .estimate")) == ["≈?", "≈?"]
  enter(tab, "Run 1, 4 m right", "2")
  expect tab.texts(css(".run .estimated .estimate")) == ["≈2.5", "≈3.0"]
  expect tab.texts(css(".averages .estimated")) == ["≈2.5", "≈3.0"]
  expect tab.count(css(".run .estimated")) == 2 and tab.count(css(".bars .level.estimated")) == 2
}

test "an estimate beside a trace doesn't show as zero" {
  tab = small_test_at_10m("0 x 0.01 4 0")
  expect tab.texts(css(".estimate")) == ["≈0.01"]
  expect tab.texts(css(".averages .estimated")) == ["≈0.01"]
}

test "the average and the tubes follow the runs" {
  tab = small_test_at_10m("0 2 10 4 1")
  tab.click("Add a run")
  expect tab.is_focused("Run 2, 4 m left")
  type_run(tab, 2, "0 3 30 x 0")
  expect tab.texts(averages) == ["0", "2.5", "20.0", "≈9.5", "0.5"]
  expect tab.texts(css(".estimate")) == ["≈15.0"]
  expect tab.attribute(css(".bars .level.estimated"), "style") == "top: 52.5%;"
  tab.click("Remove run 1")
  expect tab.texts(averages) == ["0", "3.0", "30.0", "≈15.0", "0"]
}

test "a 0 under a wheel is estimated, and comes back if the wheel is taken away" {
  tab = small_test_at_10m("0 0 10 4 1")
  tab.click("Wheel at 2 m left")
  expect tab.texts(averages) == ["0", "≈5.0", "10.0", "4.0", "1.0"]
  tab.click("Wheel at 2 m left")
  expect tab.value("Run 1, 2 m left") == "0"
}
