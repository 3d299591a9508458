// A press reaches its button, even if it finishes a catch and so moves the page.
import test_tabs { css, wait }
import ./helpers { averages, small_test_at_10m }

with test_tabs

// Finishing an entry changes the page between the press and the release of the mouse.
test "a click that finishes a run still reaches its button" {
  tab = small_test_at_10m("0 2 4 3")
  tab.resize(1280, 1400)
  tab.type("Run 1, 4 m right", each("0", "2"))
  tab.point_at("Add a run", 20, 15)
  tab.pointer_down()
  wait(100ms)
  tab.pointer_up()
  expect tab.count(css(".run")) == 2
}

// Finishing the run fills in the verdict, which is above the grid on a phone.
test "one tap on Add a run keeps the catch that's being typed, and adds the run" {
  set_time_limit(120s)
  tab = small_test_at_10m("0 2 10 4", is_phone: true)
  tab.type("Run 1, 4 m right", "1")
  tab.tap("Add a run")
  expect tab.count(css(".run")) == 2 and tab.is_focused("Run 2, 4 m left")
  expect tab.texts(averages) == ["0", "2.0", "10.0", "4.0", "1.0"]

  // The catch was saved first, so Undo takes back only the new run.
  tab.tap("Undo")
  expect tab.count(css(".run")) == 1 and tab.value("Run 1, 4 m right") == "1"
}
