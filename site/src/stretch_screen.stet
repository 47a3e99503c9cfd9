// One stretch of road.
import icons { Icon }
import ../../share/distances
import ../../src/account
import ../../src/challenges
import ../../src/road_map
import ../../src/rulings
import ./challenge_parts { ChallengeButton, ChallengeCard }
import ./layout { Shell }
import ./map { DistrictMap }
import ./map_frame
import ./parts { WalkersBadge }
import ./ruling_parts { RulingText }
import ./stretch_forms { EditStretchDialog, SplitStretchDialog }
import ./wording

view StretchScreen(id: Int) at "/roads/{id}" in Shell {
  live me = await Server.account.me()
  live roads = await Server.road_map.whole()
  live stretch = await Server.road_map.one_stretch(id)
  live own = await Server.challenges.mine()
  live challenged =
    @own.made.filter(it => it.stretch.id == id or it.parts.any(part => part.id == id))
  live history = await Server.rulings.on_stretch(id)
  var is_editing = false
  var is_splitting = false

  <title>{@stretch.road}</title>
  <header>
    <hgroup>
      <h1>{@stretch.road}</h1>
      <p>"{wording.ends(@stretch)} · {distances.meters(@stretch.meters)}"</p>
    </hgroup>
    <ChallengeButton stretch={@stretch} own={@own}/>
    if @me.powers.has(:keep_records) {
      <button on.click={@is_editing = true}><Icon name={icons.pencil}/>"Edit"</button>
      <button on.click={@is_splitting = true}><Icon name={icons.scissors}/>"Split"</button>
    }
    if @me.powers.has(:review) {
      <a class="button primary" href="/appeals/{id}">"Open the case"</a>
    }
  </header>
  <div class="beside">
    <DistrictMap
      map={@roads}
      frame={map_frame.around(@roads, [@stretch.from, @stretch.to])}
      highlighted={[id]}
    />
    <div class="stack">
      <div class="card stack history">
        <div class="row">
          <h2>"Who may walk it"</h2><span class="end"><WalkersBadge stretch={@stretch}/></span>
        </div>
        if @history.is_empty() {
          <p class="muted">"The committee hasn't ruled on this stretch, so it counts as safe."</p>
        }
        for ruling in @history key ruling.number { <RulingText ruling={ruling}/> }
      </div>
      if not @challenged.is_empty() { <h2>"Your challenges"</h2> }
      for challenge in @challenged key challenge.round { <ChallengeCard challenge={challenge}/> }
    </div>
  </div>
  if @is_editing {
    <EditStretchDialog id={id} on.close={@is_editing = false}/>
  }
  if @is_splitting {
    <SplitStretchDialog stretch={@stretch} on.close={@is_splitting = false}/>
  }
}
