// A page for turning a lab test's smooth reference limits into a few fixed age bands.
import icons { Icon }
import widgets/shortcuts { Command }
import widgets/toasts
import widgets/tooltips
import ./chart/chart { Chart, StretchSwitch }
import ./chart/gestures
import ./chart/handle_editor { HandleEditor }
import ./chart/sex_switch { SexSwitch }
import ./desk
import ./panels/band_table { BandTable }
import ./panels/controls { Controls }
import ./panels/jump_table { JumpTable }
import ./panels/parting_field
import ./panels/pins
import ./panels/reference_table { ReferenceTable }
import ./panels/sign_off { SignOff }
import ./panels/test_dialog { TestDialog }
import ./panels/top_bar { TopBar }
import ./panels/verdict { Verdict }
import ./rules/study
import ./shelf

// Pinned edges never move, and nor does a fixed parting. Whatever a handler saves goes through
// `desk.keep`, which is proved to keep them, unless it's a pin's own button, the parting's own
// field, Undo or Redo, or the opening of another test. The shelf saves under a key of its own.
claim never uses Storage.set except [desk.settle, desk.retrace, shelf.put]
claim never uses desk.settle except [desk.keep, desk.unpin, desk.fix_parting, desk.open]
claim never uses desk.keep except [desk.change]
claim never uses desk.unpin except [pins.PinButton]
claim never uses desk.fix_parting except [parting_field.PartingField]
claim never uses study.Study.pin except [pins.PinButton, pins.PinForm, desk.apply]
claim never uses desk.retrace except [top_bar.UndoButtons, press]

claim never uses desk.open except [
  top_bar.ExampleMenu,
  top_bar.EarlierMenu,
  top_bar.open_file,
  test_dialog.NewTestForm,
]

claim never uses top_bar.open_file except [top_bar.TopBar]

type Shortcut = undo | redo | cancel

const commands: List<Command<Shortcut>> = [
  Command { id: :undo, label: "Undo", keys: "mod+z" },
  Command { id: :redo, label: "Redo", keys: "mod+shift+z" },
  Command { id: :redo, label: "Redo", keys: "mod+y" },
  Command { id: :cancel, label: "Cancel the drag", keys: "escape" },
]

var listener = shortcuts.Listener()

fn press(event: KeyEvent) {
  match @listener.press(event, commands) else return {
    :undo => desk.retrace(:undo)
    :redo => desk.retrace(:redo)
    :cancel => gestures.cancel()
  }
}

view Page() {
  <div class="app" on.keydown={press(event)}>
    <TopBar/>
    <main>
      if desk.is_unreadable {
        <p class="alert warning" role="alert">
          "The test that was saved in this browser couldn’t be read, so this is an example."
        </p>
      }
      <div class="bench">
        <section class="panel stage">
          <header>
            <h1>{desk.study.settings.name} " " <small>{desk.study.settings.unit}</small></h1>
            <button class="ghost small screen-only" on.click={test_dialog.open(:revise)}>
              <Icon name={icons.pencil}/>"Edit test"
            </button>
            <SexSwitch/>
            <StretchSwitch/>
          </header>
          <Chart/>
          <HandleEditor/>
        </section>
        <div class="sidebar">
          <Verdict/>
          <Controls/>
        </div>
      </div>
      <BandTable/>
      <div class="evidence">
        <JumpTable/>
        <ReferenceTable/>
      </div>
      <SignOff/>
    </main>
    <TestDialog/>
    <toasts.ToastList/>
    <tooltips.Tooltips/>
  </div>
}
