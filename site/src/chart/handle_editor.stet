// The line under the chart, where handles can be added, and given exact values.
import icons { Icon }
import widgets/toasts
import ../desk
import ../rules/age
import ../rules/amount
import ../rules/points { Point }
import ../rules/sheet
import ./focus
import ./handle_edits
import ./selection

pub view HandleEditor() {
  <div class="handle-editor screen-only">
    if selection.handle is some(handle) {
      <Fields handle={handle}/>
    } else {
      <p class="hint">
        "Drag a ring to shape a curve, or drag the curve itself to add one. "
        "Click an edge’s age to pin it, or drag its line to pin it somewhere else. "
        "A finger that sets off up or down scrolls the page, unless it starts on a selected ring, so tap a ring and then drag it."
      </p>
    }
  </div>
  <AddHandles/>
}

view AddHandles() {
  var typed = ""
  var problem = ""

  fn submit() {
    @problem = ""
    day = sheet.read_age(@typed) catch mistake {
      @problem = mistake.message
      return
    }

    handle = handle_edits.handle_for(day) else {
      @problem = "The curves are too close there for a pair of handles."
      return
    }

    if handle_edits.put(day, handle) {
      @typed = ""
      focus.to_selected_ring(:lower)
    }
  }

  <form class="add-handles screen-only" on.submit={submit()}>
    <label>
      "Add handles at"
      <input placeholder="such as 4 y" value={edit @typed} on.input={@problem = ""}/>
    </label>
    <button>"Add handles"</button>
    <p class="hint">"On a ring, the arrow keys move it and Enter goes to its value."</p>
    if not @problem.is_empty() { <p class="problem" role="alert">{@problem}</p> }
  </form>
}

view Fields(handle: Point) {
  live day = age.write(handle.age)
  live lower = amount.write(handle.lower)
  live upper = amount.write(handle.upper)

  fn set(age_text: Str, lower_text: Str, upper_text: Str) {
    typed = sheet.read_point(age_text, handle.sex, lower_text, upper_text) catch mistake {
      toasts.show(mistake.message, kind: :warning)
      return
    }

    handle_edits.put(handle.age, typed)
  }

  if desk.study.has_sexes() { <span class="badge">"For {handle.sex.in_words}"</span> }
  <label>"Handles at" <input value={@day} on.change={set(value, @lower, @upper)}/></label>
  <label>
    "Lower"
    <input
      id={focus.field_name(:lower)}
      aria-label="Lower handle"
      value={@lower}
      on.change={set(@day, value, @upper)}
    />
  </label>
  <label>
    "Upper"
    <input
      id={focus.field_name(:upper)}
      aria-label="Upper handle"
      value={@upper}
      on.change={set(@day, @lower, value)}
    />
  </label>
  <button class="ghost" on.click={handle_edits.remove(handle)}>
    <Icon name={icons.trash_2}/>"Remove handles"
  </button>
}
