// A button that removes a run or a setting.

// The next one then takes its place, so the rest of a double click is ignored. A key's click has a
// count of 0.
pub view RemoveButton(children: view(), on.remove, ...button) {
  <button on.click={if event.click_count <= 1 { on.remove() }} ...>
    children()
  </button>
}
