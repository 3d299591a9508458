// Says where the odd catches are, since the grid may have to be scrolled to find them.
import ./state
import ./words { odd_catch_text, odd_mark }

const most_listed = 5

pub view OddList() {
  live odd = state.odd_by_setting[state.selected]

  <div class="odd-list" aria-live="polite">
    if not @odd.is_empty() {
      <p>
        <b>"{odd_mark} Odd catches"</b>
        " are far from their tray's median. They're still scored as typed."
      </p>
      <ul>
        for at, found in @odd[..min(most_listed, @odd.size)] key at {
          <li>{odd_catch_text(found, state.layout)}</li>
        }
      </ul>
      if @odd.size > most_listed { <p class="more">"And {@odd.size - most_listed} more."</p> }
    }
  </div>
}
