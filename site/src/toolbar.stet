// The top of the page: the test's name, and what can be done with a whole test.
import icons { Icon }
import uploads
import widgets/dialog
import widgets/menus
import ./edits
import ./saved
import ./state
import ./test_files
import ./typing

pub view Toolbar() {
  <header>
    <hgroup>
      <h1><Icon name={icons.tractor}/>"Tray Test"</h1>
      <p>"Find the pass width that spreads evenly"</p>
    </hgroup>
    <typing.Input
      id="test-name"
      kind={:name}
      key={saved.edition}
      class="test-name"
      aria-label="Name of this test"
      placeholder="Farm, spreader and fertilizer"
      autocomplete="off"
      value={saved.job.name}
      on.change={edits.rename_job(value)}
    />
    <div class="buttons screen-only">
      <Tool name="Undo" disabled={not saved.history.can_undo()} on.click={edits.undo()}>
        <Icon name={icons.undo_2}/>
      </Tool>
      <Tool name="Redo" disabled={not saved.history.can_redo()} on.click={edits.redo()}>
        <Icon name={icons.redo_2}/>
      </Tool>
      <uploads.FileButton
        class="ghost icon"
        aria-label="Open a file"
        data-tip="Open a file"
        accept=".json"
        on.files={for file in value { test_files.open(file) }}
      >
        <Icon name={icons.folder_open}/>
      </uploads.FileButton>
      <Tool name="Save as a file" on.click={test_files.download()}>
        <Icon name={icons.download}/>
      </Tool>
      <Tool name="Print" on.click={Window.print()}><Icon name={icons.printer}/></Tool>
      <TestsMenu/>
      <button class="primary" on.click={start_test()}><Icon name={icons.plus}/>"New test"</button>
    </div>
  </header>
  if saved.is_unreadable {
    <p class="alert warning">
      "The tests that were saved in this browser can't be read, so this is the example."
    </p>
  }
}

view Tool(name: Str, children: view(), ...button) {
  <button class="ghost icon" aria-label={name} data-tip={name} ...>children()</button>
}

view TestsMenu() {
  <menus.Menu class="ghost" popup_label="Tests">
    view label() { "Tests" <Icon name={icons.chevron_down}/> }
    for job in saved.library.jobs key job.id {
      <menus.RadioItem checked={job.id == saved.job.id} on.click={state.open_job(job.id)}>
        {job.title()}
      </menus.RadioItem>
    }
    <hr/>
    <menus.MenuItem on.click={delete_test()}>
      <Icon name={icons.trash}/>"Delete this test"
    </menus.MenuItem>
  </menus.Menu>
}

fn start_test() {
  state.add_job(saved.blank_job())
  Window.focus("test-name")
}

action delete_test() {
  skip if running

  doomed = copy saved.job
  is_sure = await dialog.confirm(
    "Delete “{doomed.title()}”?",
    detail: "Its catches can't be brought back.",
    accept: "Delete",
    is_destructive: true,
  )

  if not is_sure { return }
  state.remove_job(doomed)
}
