// Pinning an edge, so that the page has to keep it.
import icons { Icon }
import ../desk
import ../rules/age { Age }
import ../rules/sheet

fn toggle(day: Age) {
  if desk.settled.pins.has(day) {
    desk.unpin(day)
  } else {
    desk.change((edit study) => study.pin(day))
  }
}

// A click can change the bands, so the second of a double click may land on another age's button.
pub view PinButton(day: Age, children: view()) {
  <button
    class="pin small"
    aria-label="Pin {age.write(day)}"
    aria-pressed={desk.study.pins.has(day)}
    on.click={if event.click_count <= 1 { toggle(day) }}
  >
    <Icon name={icons.pin}/>
    children()
  </button>
}

pub view PinForm() {
  var typed = ""
  var problem = ""

  fn submit() {
    @problem = ""
    day = sheet.read_age(@typed) catch mistake {
      @problem = mistake.message
      return
    }

    if desk.change((edit study) => study.pin(day)) { @typed = "" }
  }

  <form class="inline-form" on.submit={submit()}>
    <label>
      "Pin an edge at"
      <input placeholder="such as 6 mo or 13 y" value={edit @typed} on.input={@problem = ""}/>
    </label>
    <button>"Add pin"</button>
    if not @problem.is_empty() { <p class="problem" role="alert">{@problem}</p> }
  </form>
}
