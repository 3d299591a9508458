// A tab for each machine setting.
import icons { Icon }
import widgets/tabs
import ./edits
import ./sheet { letter, max_settings }
import ./state
import ./variation { Variation }

pub view SettingTabs() {
  <div class="setting-tabs">
    <tabs.Tabs
      id="settings"
      aria-label="Machine settings"
      items={List.filled_by(state.sheet.settings.size, setting => Int(setting))}
      selected={state.selected}
      on.select={state.select(value)}
    >
      view label(setting) {
        <SettingName setting={setting}/>
        <span class="tab-score">
          if state.variations[setting] is some(variation) { <Variation variation={variation}/> }
        </span>
      }
    </tabs.Tabs>
    <button
      class="ghost screen-only"
      aria-label="Add a setting"
      disabled={state.sheet.settings.size == max_settings}
      on.click={add_setting()}
    >
      <Icon name={icons.plus}/><span class="wide-only">"Add a setting"</span>
    </button>
  </div>
}

fn add_setting() {
  edits.add_setting()
  Window.focus("setting-name")
}

pub view SettingName(setting: Int) {
  <span class="setting-name setting-{setting}">
    <span class="letter" aria-hidden="true">{letter(setting)}</span>
    <span class="title">{state.sheet.title(setting)}</span>
  </span>
}
