// Trying a patient's result against the bands and the curves.
import ../desk
import ../rules/age { Age }
import ../rules/amount { Amount }
import ../rules/lookup { look_up }
import ../rules/sexes { Sex }

pub view Readings(sex: Sex, day: Age, value: Amount) {
  <ul class="readings">
    for reading in look_up(desk.plan, sex, day, value) key reading.source {
      <li>
        <span>"{reading.source}: {reading.limits} "</span>
        <span
          class="badge"
          class.success={reading.flag is :normal}
          class.danger={reading.flag is not :normal}
        >
          {reading.flag.name}
        </span>
      </li>
    }
  </ul>
}

pub view ResultCheck() {
  var typed_age = ""
  var typed_value = ""

  <div class="result-check screen-only">
    <label>"Try a result of" <input value={edit @typed_value}/></label>
    <label>"at the age of" <input placeholder="such as 9 y" value={edit @typed_age}/></label>
    <div role="status">
      if age.read(@typed_age) is some(day) and amount.read(@typed_value) is some(value) {
        if desk.study.has_sexes() {
          for sex in Sex.all {
            <div class="for-sex">
              <strong>{sex.label}</strong>
              <Readings sex={sex} day={day} value={value}/>
            </div>
          }
        } else {
          <Readings sex={:female} day={day} value={value}/>
        }
      } else if not @typed_age.is_blank() or not @typed_value.is_blank() {
        <p class="hint">"Give a number, and an age with its unit."</p>
      }
    </div>
  </div>
}
