// Rulings, as everyone may read them.
import locale
import ../../src/rulings { PublicRuling }
import ./parts { WalkersBadge }
import ./wording

// Rulings on different stretches.
pub view RulingList(listed: List<PublicRuling>) {
  if listed.is_empty() {
    <p class="empty">"The committee hasn't ruled on any stretch yet."</p>
  }
  <ul class="list rulings">
    for ruling in listed key ruling.stretch.id {
      <li>
        <div>
          <a href="/roads/{ruling.stretch.id}">{ruling.stretch.road}</a>
          <small>"{wording.ends(ruling.stretch)} · {locale.moment_date(ruling.made_at)}"</small>
        </div>
        <WalkersBadge stretch={ruling.stretch}/>
      </li>
    }
  </ul>
}

pub view RulingText(ruling: PublicRuling) {
  is_replaced = ruling.number != ruling.stretch.rulings_made

  <blockquote class="ruling" class.replaced={is_replaced}>
    <strong>
      {ruling.walkers.as_ruling()}
      if is_replaced { " (since replaced)" }
    </strong>
    <p class="written">{ruling.reason}</p>
    <small class="muted">"{ruling.member} · {locale.moment_date(ruling.made_at)}"</small>
  </blockquote>
}
