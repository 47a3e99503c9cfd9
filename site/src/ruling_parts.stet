// Rulings, as everyone may read them.
import locale
import ../../src/road_map { MapStretch }
import ../../src/rulings { PublicRuling }
import ./parts { WalkersBadge }
import ./wording

// Rulings on different stretches.
pub view RulingList(listed: List<PublicRuling>) {
  if listed.is_empty() {
    <p class="empty">"The committee hasn't ruled on any stretch yet."</p>
  }
  <ul class="list rulings">
    for ruling in listed key ruling.stretch.id {
      <li>
        <div>
          <a href="/roads/{ruling.stretch.id}">{ruling.stretch.road}</a>
          <small>"{wording.ends(ruling.stretch)} · {locale.moment_date(ruling.made_at)}"</small>
        </div>
        <WalkersBadge stretch={ruling.stretch}/>
      </li>
    }
  </ul>
}

// `parts` stand in the place of a stretch that has been split, and each may have a later ruling.
pub view RulingText(ruling: PublicRuling, parts: List<MapStretch> = []) {
  covered: List<MapStretch> = if parts.is_empty() { [ruling.stretch] } else { parts }
  replaced = covered.count(it => it.rulings_made != ruling.number)
  is_replaced = replaced == covered.size

  <blockquote class="ruling" class.replaced={is_replaced}>
    <strong>
      {ruling.walkers.as_ruling()}
      if is_replaced { " (since replaced)" } else if replaced > 0 { " (since replaced in part)" }
    </strong>
    <p class="written">{ruling.reason}</p>
    <small class="muted">"{ruling.member} · {locale.moment_date(ruling.made_at)}"</small>
  </blockquote>
}
