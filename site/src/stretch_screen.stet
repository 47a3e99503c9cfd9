// One stretch of road.
import icons { Icon }
import ../../share/distances
import ../../src/account
import ../../src/challenges
import ../../src/road_map
import ./challenge_parts { ChallengeButton, ChallengeCard }
import ./layout { Shell }
import ./map { DistrictMap }
import ./map_frame
import ./parts { WalkersBadge }
import ./stretch_forms { EditStretchDialog }
import ./wording

view StretchScreen(id: Int) at "/roads/{id}" in Shell {
  live me = await Server.account.me()
  live roads = await Server.road_map.whole()
  live stretch = await Server.road_map.one_stretch(id)
  live own = await Server.challenges.mine()
  var is_editing = false

  <title>{@stretch.road}</title>
  <header>
    <hgroup>
      <h1>{@stretch.road}</h1>
      <p>"{wording.ends(@stretch)} · {distances.meters(@stretch.meters)}"</p>
    </hgroup>
    <ChallengeButton stretch={@stretch} own={@own}/>
    if @me.powers.has(:keep_records) {
      <button on.click={@is_editing = true}><Icon name={icons.pencil}/>"Edit"</button>
    }
  </header>
  <div class="beside">
    <DistrictMap
      map={@roads}
      frame={map_frame.around([@stretch.from, @stretch.to])}
      highlighted={[id]}
    />
    <div class="stack">
      <div class="card stack">
        <h2>"Who may walk it"</h2>
        <p><WalkersBadge stretch={@stretch}/></p>
      </div>
      for challenge in @own.made if challenge.stretch.id == id key challenge.round {
        <ChallengeCard challenge={challenge}/>
      }
    </div>
  </div>
  if @is_editing {
    <EditStretchDialog id={id} on.close={@is_editing = false}/>
  }
}
