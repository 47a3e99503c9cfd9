// What the letters say. They name no child, since an address may be mistyped.
import time
import ./access { has_address }
import ./letters { Cause, Letter, Report }
import ./news { Concern }
import ./proposals { Proposal }
import ./road_map { name_of }
import ./rows { Stretch }
import ./state { State }
import ./stretches

// ## What happened

pub fn opening_for_ruling(db: State, ruled: Stretch) -> Text {
  "The committee has ruled {name_of(db, ruled)}, {ruled.walkers.as_ruling().lower_ascii()}."
}

pub fn opening_for_change(before: State, after: State, made: Proposal) -> Text {
  done: Text = match made {
    :add_stretch(added) => "added a stretch: {name_of(after, stretches.find_added(after, added))}"
    :edit_stretch(id, now) => {
      kind = kind_of_edit(changed_stretch(before, id).is_closed, now.is_closed)
      "{kind} a stretch: {name_of(after, changed_stretch(after, id))}"
    }
    :remove_stretch(id) => "removed a stretch: {name_of(before, changed_stretch(before, id))}"
    :set_limits(_) => "changed the limits on walking"
    :edit_school(_, school) => "moved {school.name}"

    // A family's letter doesn't say that anyone else's record has changed.
    :edit_pupil(_, _) | :paste(_) => "changed a pupil's record"
    :start_year => "started a new school year"
  }

  "The transportation office has {done}."
}

fn changed_stretch(db: State, id: Int) -> Stretch {
  db.stretches.get(id) else panic("a change to a stretch that isn't on the map is refused")
}

// A new name changes nobody's ride, so it's never mailed.
table kind_of_edit(was_closed: Bool, is_closed: Bool) -> Str {
  false | true  => "closed"
  true  | false => "reopened"
  _     | _     => "changed the length of"
}

// ## What it means for the family

table sentence(concern: Concern) -> Str {
  :ride_lost    => "Because of this, a child of yours no longer qualifies for the bus."
  :fresh_notice => "This is a fresh notice that a child of yours no longer qualifies for the bus."
  :ride_gained  => "Because of this, a child of yours now gets the bus."
  :new_route    => "Because of this, a child of yours has a different route to walk."
  :challenged   => "This answers your challenge."
}

// The part of a letter that's about one change, and the kinds of news in it.
data Passage { text: Text, concerns: List<Concern> }

spec fn has_gain(letter: Letter) -> Bool {
  letter.old_text.contains(sentence(:ride_gained)) or any report in letter.reports {
    any item in report.items { item.concern is :ride_gained }
  }
}

// Gives the oldest first.
fn passages(letter: Letter) -> List<Passage> {
  claim tells_of(result, :ride_gained) == has_gain(letter)

  reported = letter.reports.map(passage_for)
  if letter.old_text.is_empty() { reported } else { [already_worded(letter.old_text)] + reported }
}

fn already_worded(text: Str) -> Passage {
  Passage { text, concerns: Concern.all.filter(it => text.contains(sentence(it))) }
}

fn passage_for(report: Report) -> Passage {
  claim result.concerns.has(:ride_gained) == report.items.any(it => it.concern is :ride_gained)

  concerns = Concern.all.filter(it => report.items.any(item => item.concern == it))
  var paragraphs: List<Text> = [report.opening]
  for concern in concerns {
    if not concern.gives_notice {
      paragraphs.push(sentence(concern))
      continue
    }

    for day in Set.of(report.notices.map(it => it.last_day).sorted()) {
      month = time.month_names[day.month - 1]
      paragraphs.push("{sentence(concern)} Their bus ends after {month} {day.day}, {day.year}.")
    }
  }

  Passage { text: paragraphs.join("\n\n"), concerns }
}

// ## The whole letter

// `body` is the news and any reminder. It's empty if the letter has no news left.
pub data Worded { subject: Text, body: Text }

pub fn word(db: State, letter: Letter) -> Worded {
  spec is_on_notice = any id: Text {
    has_address(db, id, letter.to) and db.notices.row(id) is not none
  }

  claim result.body
    == if has_gain(letter) and is_on_notice {
      "{news_in(letter)}\n\n{still_on_notice}"
    } else {
      news_in(letter)
    }

  said = passages(letter)
  has_ride_news = [Concern.ride_lost, :fresh_notice, :ride_gained].any(it => tells_of(said, it))

  // A letter names no child, so one child's new ride could be taken for the end of another's
  // notice.
  needs_reminder = tells_of(said, :ride_gained)
    and letters.children_at(db, letter.to).any(id => db.notices.has(id))
  Worded {
    subject: subject(letter.latest_cause(), has_ride_news),
    body: if needs_reminder { "{joined(said)}\n\n{still_on_notice}" } else { joined(said) },
  }
}

const still_on_notice = "A child of yours is still on notice, and their bus is still due to end."

// A family whose child walks might not open a letter about a ride.
table subject(latest: Cause, has_ride_news: Bool) -> Str {
  :ruling        | _     => "A ruling on a walk to school"
  :office_change | true  => "A change to a ride to school"
  :office_change | false => "A change to a walk to school"
}

fn tells_of(said: [Passage], concern: Concern) -> Bool { said.any(it => it.concerns.has(concern)) }

fn joined(said: [Passage]) -> Text { said.map(it => it.text).join("\n\nSince then:\n\n") }

pub fn news_in(letter: Letter) -> Text { joined(passages(letter)) }

pub fn with_link(body: Str, site_url: Href) -> Text {
  "{body}\n\nTo see each of your children's results, sign in with this address at {site_url}\n"
}
