// The district at a glance, for the committee and the office.
import icons { Icon }
import ../../src/appeals { Appeal }
import ../../src/results { PupilResult }
import ../../src/road_map { RoadMap }
import ../../src/sample
import ./appeals_screen { AppealList }
import ./map { DistrictMap }
import ./map_frame
import ./parts { gets_bus }

pub view Overview(keeps_records: Bool) {
  live roads = Server.road_map.whole()
  live everyone = Server.results.everyone()
  live queue = Server.appeals.waiting()

  <h1>"The district today"</h1>
  if (@roads, @everyone, @queue) is (some(map), some(pupils), some(waiting)) {
    if not pupils.is_empty() {
      if keeps_records { <Untold pupils={pupils}/> }
      <Totals pupils={pupils}/>
      <Waiting map={map} queue={waiting}/>
    } else if keeps_records {
      <FirstSteps map={map}/>
    } else {
      <p class="empty">"The transportation office hasn't listed any pupils yet."</p>
    }
  } else {
    <div class="skeleton" style.height="24rem"></div>
  }
}

view Untold(pupils: List<PupilResult>) {
  untold = pupils.count(it => it.notice is some(notice) and notice.last_day is none)

  if untold > 0 {
    <p class="alert warning">
      <a href="/notices">
        "{untold.with_noun("child on notice has", "children on notice have")} a family that hasn't been told"
      </a>
    </p>
  }
}

view Totals(pupils: List<PupilResult>) {
  <dl class="stats">
    <div><dt>"Pupils"</dt><dd>{pupils.size.with_commas()}</dd></div>
    <div><dt>"Walk"</dt><dd>{pupils.count(it => not gets_bus(it)).with_commas()}</dd></div>
    <div>
      <dt>"Bus: too far"</dt><dd>{pupils.count(it => it.outcome is :too_far(_)).with_commas()}</dd>
    </div>
    <div>
      <dt>"Bus: no safe walk"</dt>
      <dd>{pupils.count(it => it.outcome is :no_safe_walk).with_commas()}</dd>
    </div>
    <div>
      <dt>"Bus: on notice"</dt><dd>{pupils.count(it => it.notice is not none).with_commas()}</dd>
    </div>
  </dl>
}

view Waiting(map: RoadMap, queue: List<Appeal>) {
  <div class="beside">
    <DistrictMap
      map={map}
      frame={map_frame.around(map, map.corners)}
      highlighted={queue.map(it => it.stretch.id)}
      highlight_label="Challenged"
    />
    <div class="stack">
      <h2>"Waiting for a ruling"</h2>
      <AppealList queue={queue[..min(queue.size, 3)]}/>
      if queue.size > 3 { <a href="/appeals">"See all {queue.size}"</a> }
    </div>
  </div>
}

view FirstSteps(map: RoadMap) {
  <div class="card stack form-card">
    <h2>"Set up the district"</h2>
    <ol class="list">
      <Step is_done={map.corners.size >= 2} href="/corners">"Name the corners"</Step>
      <Step is_done={not map.stretches.is_empty()} href="/roads">
        "List the stretches between them"
      </Step>
      <Step is_done={not map.schools.is_empty()} href="/district">
        "Add the schools, and check the limits"
      </Step>
      <Step is_done={false} href="/pupils">"Add the pupils"</Step>
    </ol>
    if map.corners.is_empty() {
      <p class="muted">
        "Only trying it out? The sample is a made-up town, where three of the pupils are yours. It isn't meant for a desk that will hold real records."
      </p>
      <button on.click={await Server.sample.load()}>"Load a sample district"</button>
    }
  </div>
}

view Step(is_done: Bool, children: view(), ...a) {
  <li>
    if is_done {
      <Icon name={icons.circle_check} class="success"/>
    } else {
      <Icon name={icons.circle} class="muted"/>
    }
    <div><a ...>children()</a></div>
    if is_done { <span class="muted">"Done"</span> }
  </li>
}
