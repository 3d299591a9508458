// A button that one tap always reaches, even while a catch is being typed.
import browser

// A press doesn't take the focus, since finishing the entry could move the button from under it.
// The click does, so the entry is saved before `on.press` is heard.
pub view SteadyButton(children: view(), on.press, ...button) {
  var drawn: HTMLButtonElement? = none

  <button
    on.mount={@drawn = element}
    on.mousedown={event.prevent_default()}
    on.click={
      if @drawn is some(drawn) { drawn.focus() }
      await next_draw()
      await on.press()
    }
    ...
  >
    children()
  </button>
}
