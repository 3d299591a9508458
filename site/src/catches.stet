// The card in which the dealer types his catches.
import ./tray_grid { TrayGrid }

pub view Catches() {
  <section class="card stack" aria-labelledby="catches">
    <header>
      <hgroup>
        <h2 id="catches">"Tray catches"</h2>
        <p>
          "Type the grams in each tray, from the driver's left to his right. Enter moves along."
        </p>
      </hgroup>
    </header>
    <TrayGrid/>
    <p class="key">
      <span class="estimated">"≈"</span>
      " is estimated from the neighbouring trays. Click a wheel to leave its tray out of every run."
    </p>
  </section>
}
