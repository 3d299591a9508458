import ./catches { Catches }
import ./controls { Controls }
import ./field { Field }
import ./state

view Page() {
  live totals = state.pattern.map(pattern => state.route.overlap(pattern.totals))

  <main>
    <h1>"Tray Test"</h1>
    <section class="card stack" aria-label="On the field">
      <Controls/>
      <Field totals={@totals}/>
    </section>
    <Catches/>
  </main>
}
