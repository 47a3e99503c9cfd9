// One stretch's case, where a committee member tries each age and then rules.
import calls
import locale
import router
import widgets/dialog
import widgets/toasts
import ../../share/distances
import ../../share/measures { Reason, Walkers }
import ../../src/appeals { Case, Submission }
import ../../src/road_map { RoadMap }
import ../../src/rulings
import ./age_ladder { AgeLadder }
import ./impact
import ./impact { Change, ImpactTable, ImpactTotals }
import ./layout { Shell }
import ./map { DistrictMap, HomeCount }
import ./map_frame
import ./wording

view CaseScreen(id: Int) at "/appeals/{id}" in Shell {
  live roads = await Server.road_map.whole()
  live case = await Server.appeals.case_for(id)
  live stretch = @case.stretch
  var picked: Walkers? = none
  live proposed = @picked else @stretch.walkers
  live changes = impact.changes(@case.dependents, @proposed)

  <title>"The case for {@stretch.road}"</title>
  <header>
    <hgroup>
      <h1>{@stretch.road}</h1>
      <p>
        "{wording.ends(@stretch)} · {distances.meters(@stretch.meters)} · today: {wording.standing(@stretch)}"
      </p>
    </hgroup>
    <a class="button" href="/roads/{id}">"Earlier rulings"</a>
  </header>
  <div class="beside">
    <CaseMap roads={@roads} case={@case} changes={@changes}/>
    <Submissions listed={@case.challenges}/>
  </div>
  <section>
    <h2>"What's the youngest age that may walk it?"</h2>
    <p class="muted">
      "Each bar is the rides that age would give or take away. Choose one to see the pupils. Nothing changes until the ruling is made."
    </p>
    if @stretch.is_closed {
      <p class="alert warning">
        "This stretch is closed, so a ruling affects nobody until it reopens. The office has to reopen it before more ages are allowed to walk it."
      </p>
    }
    <AgeLadder
      dependents={@case.dependents}
      today={@stretch.walkers}
      chosen={@proposed}
      on.choose={@picked = value}
    />
    <ImpactTotals changes={@changes}/>
    <p class="muted">
      "This goes by who qualifies. A child who loses a ride gets notice, and keeps the bus until its last day."
    </p>
    <ImpactTable changes={@changes}/>
  </section>
  if @case.refusal is some(refusal) {
    <p class="alert">{refusal}</p>
  } else {
    <RulingForm case={@case} proposed={@proposed} changes={@changes}/>
  }
}

view CaseMap(roads: RoadMap, case: Case, changes: List<Change>) {
  homes = case.dependents.map(it => it.pupil.home)
  frame = map_frame.around(
    roads,
    homes
      + case.dependents.map(it => it.pupil.school.corner)
      + [case.stretch.from, case.stretch.to],
  )

  <DistrictMap map={roads} frame={frame} highlighted={[case.stretch.id]}>
    for corner in roads.corners {
      here = changes.filter(change => change.pupil.home.id == corner.id)
      net_rides = impact.net_rides(here)
      if net_rides != 0 {
        <HomeCount corner={corner} frame={frame} rides={net_rides}/>
      }
    }
  </DistrictMap>
}

view Submissions(listed: List<Submission>) {
  <div class="card stack">
    <h2>"What parents say"</h2>
    if listed.is_empty() { <p class="muted">"Nobody has challenged this stretch."</p> }
    for i, submission in listed.sorted_by(it => not it.is_waiting) key i {
      <blockquote class="ruling submission" class.replaced={not submission.is_waiting}>
        <strong>{submission.hazard.label}</strong>
        <p class="written">{submission.reason}</p>
        <small class="muted">
          "{submission.parent} · {locale.moment_date(submission.made_at)}"
          if not submission.is_waiting { " · answered" }
        </small>
      </blockquote>
    }
  </div>
}

view RulingForm(case: Case, proposed: Walkers, changes: List<Change>) {
  live decision = calls.deciding_on(case.fingerprint)
  live needs_reopening = case.stretch.is_closed and proposed.is_looser_than(case.stretch.walkers)

  action rule(reason: Reason, walkers: Walkers) {
    skip if running

    question = "Rule {case.stretch.road} {walkers.as_ruling().lower_ascii()}?"
    if await dialog.confirm(question, detail: impact.summary(changes), accept: "Make the ruling") {
      await Server.rulings.make(case.stretch.id, @decision.seen, walkers, reason)
      toasts.show("The ruling now applies to every pupil.", kind: :success)
      router.push("/roads/{case.stretch.id}")
    }
  }

  <form class="card ruling-form" on.submit={rule(form, walkers: proposed)}>
    <hgroup>
      <h2>"Your ruling: {proposed.as_ruling().lower_ascii()}"</h2>
      if @needs_reopening {
        <p>"That would let more ages walk it, so the office has to reopen it first."</p>
      } else {
        <p>{impact.summary(changes)}</p>
      }
    </hgroup>
    <div>
      <label>"Your reasons" <textarea name="reason" rows="3" required></textarea></label>
    </div>
    <p class="muted">"Every parent can read your reasons, so don't name a child or a family."</p>
    <button class="primary" disabled={@needs_reopening}>"Rule"</button>
  </form>
}
