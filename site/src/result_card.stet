// A pupil's result, in words and as a bar beside their limit.
import locale
import ../../share/distances { meters }
import ../../src/results { PupilResult }
import ./parts { ResultIcon, gets_bus }

pub view ResultCard(pupil: PupilResult, children: view()) {
  <div class="result" class.rides={gets_bus(pupil)}>
    <div class="verdict">
      <span class="emblem"><ResultIcon pupil={pupil}/></span>
      <div>
        <h2>
          if pupil.notice?.last_day is some(day) {
            "{pupil.name} gets the bus until {locale.date(day, :long)}"
          } else if gets_bus(pupil) {
            "{pupil.name} gets the bus"
          } else {
            "{pupil.name} walks to school"
          }
        </h2>
        <p>{reason(pupil)}</p>
      </div>
    </div>
    if pupil.notice is some(notice) {
      <p class="notice">
        if notice.last_day is none {
          "{pupil.name} no longer qualifies, and is on notice. The bus keeps coming until the family has been given a last day."
        } else {
          "{pupil.name} no longer qualifies, and is on notice. After that day, they walk to school."
        }
      </p>
    }
    if pupil.outcome.meters() is some(walk) { <Gauge walk={walk} limit={pupil.limit}/> }
    children()
  </div>
}

fn reason(pupil: PupilResult) -> Text {
  limit = "the limit at age {pupil.age}"
  match pupil.outcome {
    :no_safe_walk => "There's no safe walk to {pupil.school.name} at age {pupil.age}."
    :too_far(walk) => "The shortest safe walk is {meters(walk - pupil.limit)} over {limit}."
    :walks(walk) if walk == pupil.limit => "The shortest safe walk is exactly {limit}."
    :walks(walk) => "The shortest safe walk is {meters(pupil.limit - walk)} under {limit}."
  }
}

view Gauge(walk: Int, limit: Int) {
  longest = max(walk, limit)

  <div class="gauge">
    <div class="track" aria-hidden="true">
      <div class="walked" style.width="{walk * 100 / longest}%"></div>
      <div class="limit" style.left="{limit * 100 / longest}%"></div>
    </div>
    <p>
      <span>"Walk " <strong>{meters(walk)}</strong></span>
      <span>"Limit " <strong>{meters(limit)}</strong></span>
    </p>
  </div>
}
