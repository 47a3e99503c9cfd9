// The first screen. A parent gets their children, and the committee and the office get the
// district.
import ../../src/account
import ../../src/challenges { OwnChallenge }
import ../../src/results { PupilResult }
import ./challenge_parts { ChallengeCard }
import ./layout { Shell }
import ./overview { Overview }
import ./result_card { ResultCard }

view HomeScreen() at "/" in Shell {
  live me = await Server.account.me()
  live own = await Server.results.my_children()
  live challenged = await Server.challenges.mine()

  if @me.powers.has(:review) {
    <Overview keeps_records={@me.powers.has(:keep_records)}/>
    if not @own.is_empty() {
      <section><h2>"Your children"</h2><ChildCards pupils={@own}/></section>
    }
  } else {
    <h1>"Your children"</h1>
    if @own.is_empty() {
      <p class="empty">
        "No pupil is linked to {@me.address} yet. Ask the transportation office to put that address on your child's record."
      </p>
    }
    <ChildCards pupils={@own}/>
  }
  if @challenged.may_challenge or not @challenged.made.is_empty() {
    <Challenges made={@challenged.made}/>
  }
}

view ChildCards(pupils: List<PupilResult>) {
  <div class="cards">
    for child in pupils {
      <ResultCard pupil={child}>
        <a class="button" href="/pupils/{child.id}" aria-label="See the route for {child.name}">
          "See the route"
        </a>
      </ResultCard>
    }
  </div>
}

view Challenges(made: List<OwnChallenge>) {
  <section>
    <h2>"Your challenges"</h2>
    if made.is_empty() {
      <p class="empty">
        "If part of a route is dangerous, open the route and challenge that stretch."
      </p>
    }
    <div class="cards">
      for challenge in made key (challenge.stretch.id, challenge.round) {
        <ChallengeCard challenge={challenge}/>
      }
    </div>
  </section>
}
