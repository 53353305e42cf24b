// Trying a patient's result against the bands and the curves.
import ../desk
import ../rules/age { Age }
import ../rules/amount { Amount }
import ../rules/lookup { Reading, look_up, look_up_unknown }
import ../rules/sexes { Sex }

pub view Readings(sex: Sex, day: Age, value: Amount) {
  <ReadingList readings={look_up(desk.plan, sex, day, value)}/>
}

view ReadingList(readings: List<Reading>) {
  <ul class="readings">
    for reading in readings key reading.source {
      is_normal = reading.flag is some(:normal)
      <li>
        <span>"{reading.source}: {reading.limits} "</span>
        <span class="badge" class.success={is_normal} class.danger={not is_normal}>
          {reading.flag?.name else "flagged"}
        </span>
      </li>
    }
  </ul>
}

pub view ResultCheck() {
  var typed_age = ""
  var typed_value = ""

  <div class="result-check screen-only">
    <label>"Try a result of" <input value={edit @typed_value}/></label>
    <label>"at the age of" <input placeholder="such as 9 y" value={edit @typed_age}/></label>
    <div role="status">
      if age.read(@typed_age) is some(day) and amount.read(@typed_value) is some(value) {
        if desk.study.has_sexes() {
          for sex in Sex.all {
            <div class="for-sex">
              <strong>{sex.label}</strong>
              <Readings sex={sex} day={day} value={value}/>
            </div>
          }
          if desk.plan.study.serves_unknown_sex() {
            <div class="for-sex">
              <strong>"Unknown"</strong>
              <ReadingList readings={[look_up_unknown(desk.plan, day, value)]}/>
            </div>
          }
        } else {
          <Readings sex={:female} day={day} value={value}/>
        }
      } else if not @typed_age.is_blank() or not @typed_value.is_blank() {
        <p class="hint">"Give a number, and an age with its unit."</p>
      }
    </div>
  </div>
}
