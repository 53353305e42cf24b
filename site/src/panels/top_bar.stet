// The bar for opening, saving and undoing.
import browser
import icons { Icon }
import json
import uploads
import widgets/menus
import widgets/toasts
import ../desk
import ../rules/examples { Example }
import ../rules/study { Study }
import ../shelf
import ./test_dialog

fn save_file() {
  Files.download(File([json.encode(desk.settled)], "{desk.settled.settings.name}.bands.json"))
}

action open_file(file: File) {
  restart if running

  if await Files.read_text(file) is some(text) and json.try_decode<Study>(text) is some(study) {
    desk.open(study)
  } else {
    toasts.show(
      "That isn’t a file that this page saved. For a CSV file, use New test.",
      kind: :error,
    )
  }
}

pub view TopBar() {
  <header class="top-bar screen-only">
    <span class="title"><Icon name={icons.chart_spline}/>"Reference Range Age Bands"</span>
    <button class="ghost" on.click={test_dialog.open(:start)}>
      <Icon name={icons.plus}/>"New test"
    </button>
    <ExampleMenu/>
    <EarlierMenu/>
    <uploads.FileButton
      class="ghost"
      accept=".json"
      multiple={false}
      on.files={for file in value { open_file(file) }}
    >
      <Icon name={icons.folder_open}/><span class="word">"Open file"</span>
    </uploads.FileButton>
    <button class="ghost" on.click={save_file()}>
      <Icon name={icons.save}/><span class="word">"Save file"</span>
    </button>
    <UndoButtons/>
  </header>
}

view ExampleMenu() {
  <menus.Menu class="ghost">
    view label() { <Icon name={icons.flask_conical}/>"Examples" }
    for example in Example.all {
      <menus.MenuItem on.click={desk.open(example.study())}>{example.label}</menus.MenuItem>
    }
  </menus.Menu>
}

view EarlierMenu() {
  if not shelf.studies.is_empty() {
    <menus.Menu class="ghost">
      view label() {
        <Icon name={icons.history}/><span class="word">"Earlier tests"</span>
      }
      for i, study in shelf.studies key i {
        <menus.MenuItem on.click={desk.open(study)}>{study.settings.name}</menus.MenuItem>
      }
    </menus.Menu>
  }
}

view UndoButtons() {
  <button class="ghost" disabled={not desk.can_undo} on.click={desk.retrace(:undo)}>
    <Icon name={icons.undo_2}/><span class="word">"Undo"</span>
  </button>
  <button class="ghost" disabled={not desk.can_redo} on.click={desk.retrace(:redo)}>
    <Icon name={icons.redo_2}/><span class="word">"Redo"</span>
  </button>
}
