// The stretches that are waiting for a ruling, and the rulings that are in force.
import locale
import ../../src/appeals { Appeal }
import ../../src/rulings
import ./layout { Shell }
import ./ruling_parts { RulingList }
import ./wording

view AppealsScreen() at "/appeals" in Shell {
  live queue = await Server.appeals.waiting()
  live in_force = await Server.rulings.in_force()

  <title>"Appeals"</title>
  <hgroup>
    <h1>"Appeals"</h1>
    <p>
      "One ruling answers every challenge to a stretch. To look at any other, choose it under Roads."
    </p>
  </hgroup>
  <AppealList queue={@queue}/>
  <section>
    <h2>"Rulings in force"</h2>
    <RulingList listed={@in_force}/>
  </section>
}

pub view AppealList(queue: List<Appeal>) {
  if queue.is_empty() { <p class="empty">"No challenge is waiting for a ruling."</p> }
  <div class="cards">
    for appeal in queue key appeal.stretch.id { <AppealCard appeal={appeal}/> }
  </div>
}

view AppealCard(appeal: Appeal) {
  oldest = appeal.oldest

  <div class="card stack appeal">
    <div class="card-head">
      <div>
        <h3>{appeal.stretch.road}</h3>
        <small class="muted">
          "{wording.ends(appeal.stretch)} · waiting since {locale.moment_date(oldest.made_at)}"
        </small>
      </div>
      <span class="badge primary end">
        {appeal.challenges.with_noun("challenge", "challenges")}
      </span>
    </div>
    <p class="excerpt"><strong>"{oldest.hazard.label}. "</strong>{oldest.opening}</p>
    <div class="row">
      <span class="on-foot">
        "{appeal.walked_by.with_noun("child walks", "children walk")} it today"
      </span>
      <a
        class="button end"
        href="/appeals/{appeal.stretch.id}"
        aria-label="Open the case for {wording.stretch(appeal.stretch)}"
      >
        "Open the case"
      </a>
    </div>
  </div>
}
