// Making a challenge, and following it.
import calls
import icons { Icon }
import locale
import widgets/dialog
import widgets/toasts
import ../../share/hazards { Hazard }
import ../../src/challenges { OwnChallenge, OwnChallenges }
import ../../src/road_map { MapStretch }
import ./parts { WalkersBadge }
import ./ruling_parts { RulingText }
import ./wording

fn is_waiting(challenge: OwnChallenge) -> Bool { challenge.answer is none }

// Draws nothing for someone who can't challenge this stretch.
pub view ChallengeButton(stretch: MapStretch, own: OwnChallenges, is_small: Bool = false) {
  live decision = calls.deciding_on(stretch.rulings_made)
  var is_open = false

  if own.made.any(it => it.stretch.id == stretch.id and is_waiting(it)) {
    <span class="badge primary">"Challenged"</span>
  } else if own.may_challenge and stretch.walkers is not :nobody {
    <button
      class.small={is_small}
      aria-label="Challenge {wording.stretch(stretch)}"
      on.click={@is_open = true}
    >
      <Icon name={icons.triangle_alert}/>
      "Challenge"
    </button>
  }
  if @is_open {
    <dialog.Dialog aria-label="Challenge a stretch" on.close={@is_open = false}>
      <form
        key={stretch.id}
        on.submit={
          await Server.challenges.make(stretch.id, @decision.seen, form)
          @is_open = false
          toasts.show("Your challenge is with the committee.", kind: :success)
        }
      >
        <hgroup>
          <h2>"Challenge {stretch.road}"</h2>
          <p>"{wording.ends(stretch)} · {wording.standing(stretch)}"</p>
        </hgroup>
        <ChallengeFields/>
        <footer>
          <button type="button" on.click={@is_open = false}>"Cancel"</button>
          <button class="primary">"Send to the committee"</button>
        </footer>
      </form>
    </dialog.Dialog>
  }
}

view ChallengeFields() {
  <label>
    "Main danger"
    <select name="hazard" required>
      <option value="">"Choose one"</option>
      for hazard in Hazard.all { <option value={hazard.name}>{hazard.label}</option> }
    </select>
  </label>
  <div>
    <label>"What have you seen there?" <textarea name="reason" rows="4" required></textarea></label>
  </div>
  <p class="muted">
    "The committee and the transportation office will read this. Other parents won't."
  </p>
}

pub view ChallengeCard(challenge: OwnChallenge) {
  live stretch = challenge.stretch

  <div class="card stack challenge">
    <div class="card-head">
      <div>
        <h3>
          if challenge.parts.is_empty() {
            <a href="/roads/{@stretch.id}">{@stretch.road}</a>
          } else {
            {@stretch.road}
          }
        </h3>
        <small class="muted">
          "{wording.ends(@stretch)} · sent {locale.moment_date(challenge.made_at)}"
        </small>
      </div>
      if is_waiting(challenge) {
        <span class="badge primary end">"Waiting for a ruling"</span>
      }
    </div>
    <p class="written"><strong>"{challenge.hazard.label}. "</strong>{challenge.reason}</p>
    if challenge.answer is some(answer) {
      <RulingText ruling={answer} parts={challenge.parts}/>
      if not challenge.parts.is_empty() { <StretchParts listed={challenge.parts}/> }
    } else {
      <button
        class="link"
        aria-label="Withdraw the challenge to {wording.stretch(@stretch)}"
        on.click={
          if await dialog.confirm("Withdraw your challenge?", accept: "Withdraw it") {
            await Server.challenges.withdraw(@stretch.id, challenge.round)
          }
        }
      >
        "Withdraw"
      </button>
    }
  </div>
}

view StretchParts(listed: List<MapStretch>) {
  <small class="muted">"This stretch has since been split into:"</small>
  <ul class="list parts">
    for part in listed {
      <li>
        <div><a href="/roads/{part.id}">{wording.stretch(part)}</a></div>
        <WalkersBadge stretch={part}/>
      </li>
    }
  </ul>
}
