import browser
import widgets/dialog
import widgets/tabs
import widgets/toasts
import widgets/tooltips
import ./catches { Catches }
import ./comparison { Comparison }
import ./controls { Controls }
import ./field { Field }
import ./figures { Figures }
import ./keys
import ./library { Library }
import ./profile { Profile }
import ./saved
import ./setting_tabs { SettingTabs }
import ./state
import ./toolbar { Toolbar }
import ./typing
import ./verdict { Verdict }

// A test can't be brought back, so no handler deletes one without asking.
claim before Library.remove(_, _) { dialog.confirm returned true }

view Page() {
  <main on.mount={typing.follow(element)} on.keydown={keys.press(event)}>
    <Toolbar/>
    <SettingTabs/>
    <tabs.Panel id="settings">
      <div key={saved.edition} class="cards setting-{state.selected}">
        <OnTheField/>
        <Catches/>
      </div>
    </tabs.Panel>
    <Comparison/>
    <Figures/>
    <Method/>
    <dialog.ConfirmDialog/>
    <tooltips.Tooltips/>
    <toasts.ToastList/>
  </main>
}

view OnTheField() {
  <section class="card stack" aria-label="On the field">
    <Controls/>
    <div class="outlook">
      <div><Field totals={state.overlapped}/><Profile/></div>
      <Verdict/>
    </div>
  </section>
}

view Method() {
  <footer class="key">
    "The CV, or coefficient of variation, is the standard deviation of the overlapped totals as a "
    "share of their average, rounded up. Driving back and forth mirrors every second pass, and "
    "circling mirrors none. Widths go up in steps of one tray's spacing. The crop's colours are only "
    "an impression."
    <span class="screen-only">
      " Your tests are kept in this browser, and nothing is sent anywhere."
    </span>
  </footer>
}
