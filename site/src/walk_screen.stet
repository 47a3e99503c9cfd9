// One pupil's result and route.
import icons { Icon }
import ../../share/distances
import ../../src/account
import ../../src/challenges { OwnChallenges }
import ../../src/directions { Directions }
import ../../src/pupils
import ../../src/road_map { MapCorner, MapStretch }
import ./challenge_parts { ChallengeButton }
import ./layout { Shell }
import ./map { DistrictMap, Pin }
import ./map_frame
import ./parts { WalkersBadge }
import ./pupil_form { PupilDialog }
import ./result_card { ResultCard }
import ./wording

view WalkScreen(id: Text) at "/pupils/{id}" in Shell {
  live me = await Server.account.me()
  live roads = await Server.road_map.whole()
  live walk = await Server.directions.for_pupil(id)
  live own = await Server.challenges.mine()
  live pupil = @walk.result
  live frame = map_frame.around(@roads, corners_passed(@walk))
  var is_editing = false

  <title>{@pupil.name}</title>
  <header>
    <hgroup>
      <h1>{@pupil.name}</h1>
      <p>"Age {@pupil.age} · from {@pupil.home.name} to {@pupil.school.name}"</p>
    </hgroup>
    if @me.powers.has(:keep_records) {
      <button on.click={@is_editing = true}><Icon name={icons.pencil}/>"Edit"</button>
    }
  </header>
  <ResultCard pupil={@pupil}/>
  <div class="beside">
    <DistrictMap
      map={@roads}
      frame={@frame}
      highlighted={@walk.steps.map(step => step.id)}
      highlight_label="The route"
    >
      if @pupil.home != @pupil.school.corner {
        <Pin corner={@pupil.home} frame={@frame} label="Home"/>
      }
    </DistrictMap>
    <div class="stack">
      <Route walk={@walk} own={@own}/>
      if not @walk.avoided.is_empty() { <Avoided stretches={@walk.avoided} age={@pupil.age}/> }
    </div>
  </div>
  if @is_editing { <PupilEditor id={id} on.close={@is_editing = false}/> }
}

fn corners_passed(walk: Directions) -> List<MapCorner> {
  ends = (walk.steps + walk.avoided).flat_map(step => [step.from, step.to])
  ends + [walk.result.home, walk.result.school.corner]
}

view Route(walk: Directions, own: OwnChallenges) {
  <div class="card stack">
    <h2>"The shortest safe walk"</h2>
    if walk.result.outcome is :no_safe_walk {
      if walk.avoided.is_empty() {
        <p>"No road on the district's map leads from {walk.result.home.name} to the school."</p>
      } else {
        <p>"Every way to the school has a stretch that's closed, or unsafe at this age."</p>
      }
    } else if walk.steps.is_empty() {
      <p>"Home and school are at the same corner."</p>
    } else {
      <ol class="route">
        <li class="stop">{walk.result.home.name}</li>
        for step in walk.steps {
          <li class="step">
            <div>
              <a href="/roads/{step.id}">{step.road}</a>
              <small>{distances.meters(step.meters)}</small>
            </div>
            <ChallengeButton stretch={step} own={own} is_small={true}/>
          </li>
          <li class="stop">{step.to.name}</li>
        }
      </ol>
    }
  </div>
}

view Avoided(stretches: List<MapStretch>, age: Int) {
  <div class="card stack">
    <h2>"Why not the direct way?"</h2>
    <p class="muted">"A walk at age {age} can't use this part of it."</p>
    <ul class="list avoided">
      for stretch in stretches {
        <li>
          <div>
            <a href="/roads/{stretch.id}">{stretch.road}</a><small>{wording.ends(stretch)}</small>
          </div>
          <WalkersBadge stretch={stretch}/>
        </li>
      }
    </ul>
  </div>
}

view PupilEditor(id: Text, on.close) {
  live details = Server.pupils.details(id)

  if @details is some(saved) {
    <PupilDialog id={id} saved={saved} on.close={on.close()}/>
  }
}
