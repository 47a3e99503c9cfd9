// A slow and obvious district, which each history compares the server with. It's written from
// SPEC.md and NOTES.md, and calls none of the server's code, so that no slip can be in both.
import ../../share/measures { Walkers }
import ../../share/outcomes { Outcome }

pub type Person = ann | bo | mo | nell

pub fn Person.is_member(self) -> Bool { self is :mo | :nell }

// `round` is how many rulings the road had when it was challenged. Both halves of a road that's
// split keep its challenges, so `road_id` says which was challenged.
pub data Challenge { author: Person, road_id: Int, round: Int }

// Both lists have the oldest first. `name` is spelled the same way, however it was typed.
pub data Road {
  id: Int,
  name: Text = "",
  ends: (Int, Int),
  meters: Int,
  is_closed: Bool = false,
  rulings: List<Walkers> = [],
  challenges: List<Challenge> = [],
}

// Days are counted from the one that the scene starts on.
pub data Notice { last_day: Int, is_told: Bool }

// `home` is a corner's number, and `school` is a position in `District.schools`.
pub data Child {
  id: Text,
  name: Text = "Pupil",
  age: Int,
  home: Int,
  school: Int,
  parents: List<Person>,
  notice: Notice? = none,
}

// What a letter can tell a family, in the order that it does.
pub table News | gives_last_day: Bool {
  ride_lost    | true
  fresh_notice | true
  ride_gained  | false
  new_route    | false
  answered     | false
  reminder     | false
}

pub data Sentence { news: News, last_day: Int? = none }

// One piece of news for one address. `child` is the id of the one that it's about, if any.
data Word { to: Person, child: Text?, sentence: Sentence }

pub data Unsent { words: List<Word> }  // all that one change has to tell

pub data District {
  roads: List<Road> = [],
  split_roads: List<Road> = [],  // as each was when it was split
  children: List<Child> = [],
  schools: List<Int> = [],  // each one's corner
  younger_limit: Int = 1600,
  older_from: Int = 9,
  older_limit: Int = 3200,
  today: Int = 0,
  period: Int = 14,
  relay_refuses: Bool = false,
  unsent: List<Unsent> = [],  // oldest first
}

pub fn Road.joins(self, one: Int, other: Int) -> Bool {
  @ends == (one, other) or @ends == (other, one)
}

pub fn Road.is_open_to(self, age: Int) -> Bool {
  if @is_closed { return false }
  match @rulings.last() {
    none | some(:any_age) => true
    some(:from_age(youngest)) => youngest <= age
    some(:nobody) => false
  }
}

// Whether this ruling would let some age walk it who couldn't, if it were open.
pub fn Road.is_eased_by(self, walkers: Walkers) -> Bool {
  was = Road { ..self, is_closed: false }
  now = Road { ..was, rulings: [walkers] }
  any age in 3..=21 { now.is_open_to(age) and not was.is_open_to(age) }
}

// Those whose challenge is waiting for a ruling.
pub fn Road.waiting(self) -> List<Person> {
  @challenges.filter(it => it.round == @rulings.size).map(it => it.author)
}

// Whether this road and a listed one would join the ends of an unsafe road, all under one name.
pub fn District.would_double(self, added: Road) -> Bool {
  namesakes = @roads.filter(it => it.name == added.name)
  for ruled in namesakes {
    if not (ruled.rulings.last() is some(:nobody | :from_age(4..=21))) { continue }
    for (start, end) in [ruled.ends, (ruled.ends.1, ruled.ends.0)] {
      for middle in [added.ends.0, added.ends.1] {
        if added.joins(start, middle) and namesakes.any(it => it.joins(middle, end)) { return true }
      }
    }
  }

  false
}

// Whether this is a road that was ruled on, and has since been split.
pub fn District.would_relist(self, added: Road) -> Bool {
  @split_roads.any(it => {
    it.name == added.name and it.joins(added.ends.0, added.ends.1) and not it.rulings.is_empty()
  })
}

// The new corner is `meters` from the road's first end.
pub fn District.split(edit self, at: Int, corner: Int, meters: Int, ids: (Int, Int)) {
  road = @roads.remove(at)
  @roads.push(Road { ..road, id: ids.0, ends: (road.ends.0, corner), meters })
  @roads.push(Road { ..road, id: ids.1, ends: (corner, road.ends.1), meters: road.meters - meters })
  @split_roads.push(road)
}

// The number of the first pasted row that has to be refused, if any.
pub fn District.bad_row(self, rows: [Child]) -> Int? {
  for at, row in rows {
    matches = @children.filter(it => it.is_same_as(row))
    has_new_address = matches.any(it => row.parents.any(parent => not it.parents.has(parent)))
    if matches.size > 1 or has_new_address or rows[..at].any(it => it.is_same_as(row)) {
      return at + 1
    }
  }

  none
}

// Updates the children who have a row, and returns the rows that match nobody.
pub fn District.update_from(edit self, rows: [Child]) -> List<Child> {
  for edit child in @children {
    if rows.first_where(it => it.is_same_as(child)) is some(row) {
      (child.age, child.school) = (row.age, row.school)
    }
  }

  rows.filter(row => not @children.any(it => it.is_same_as(row)))
}

fn Child.is_same_as(self, other: Child) -> Bool { @name == other.name and @home == other.home }

pub fn District.after_ruling(self, at: Int, walkers: Walkers) -> District {
  var ruled = copy self
  ruled.roads[at].rulings.push(walkers)
  ruled
}

// Each child whose outcome a ruling on this road could change: their id and their age, and their
// outcome if they may walk it and if they may not.
pub fn District.at_stake(self, at: Int) -> List<(Text, Int, Outcome, Outcome)> {
  (open, barred) = (@after_ruling(at, :any_age), @after_ruling(at, :nobody))
  both = @children.map(it => (copy it.id, it.age, open.outcome_for(it), barred.outcome_for(it)))
  both.filter(it => it.2 != it.3)
}

pub fn District.limit_for(self, child: Child) -> Int {
  if child.age < @older_from { @younger_limit } else { @older_limit }
}

pub fn District.outcome_for(self, child: Child) -> Outcome {
  meters = @shortest_walk(child, child.home, []) else return :no_safe_walk
  if meters <= @limit_for(child) { :walks(meters) } else { :too_far(meters) }
}

pub fn District.qualifies(self, child: Child) -> Bool { @outcome_for(child) is not :walks(_) }

// Brings the notices up to date after any change, once its letters have been tried. Returns each
// child's news of their ride, if any.
pub fn District.follow(edit self, before: District) -> List<News?> {
  var news = List<News?>()
  for at in 0..@children.size {
    (was, child) = (before.children[at], copy @children[at])
    given = Notice {
      last_day: @today + @period,
      is_told: not child.parents.is_empty() and not @relay_refuses,
    }

    if @qualifies(child) {
      @children[at].notice = none
      news.push(if before.qualifies(was) { none } else { :ride_gained })
    } else if before.qualifies(was) {
      @children[at].notice = given
      news.push(:ride_lost)
    } else if was.notice is some(running) and was.parents != child.parents {
      @children[at].notice = Notice { ..given, last_day: max(running.last_day, given.last_day) }
      news.push(:fresh_notice)
    } else {
      news.push(none)
    }
  }

  news
}

// `news` has each child's, from one change.
pub fn District.post(edit self, news: [News?], challengers: [Person]) {
  var words = List<Word>()
  for at, child in @children {
    due = news[at] else continue
    last_day = if due.gives_last_day { child.notice?.last_day } else { none }
    for to in child.parents {
      words.push(Word { to, child: child.id, sentence: Sentence { news: due, last_day } })
    }
  }

  for to in challengers {
    words.push(Word { to, child: none, sentence: Sentence { news: :answered } })
  }

  @unsent.push(Unsent { words })
}

// What their letter would say if it went now.
pub fn District.letter_for(self, person: Person) -> List<Sentence> {
  own = @children.filter(it => it.parents.has(person))
  var said = List<Sentence>()
  for change in @unsent {
    theirs = change.words.filter(word => {
      word.to == person and (word.child is none or own.any(it => it.id == word.child))
    })

    for kind in News.all {
      if theirs.first_where(it => it.sentence.news == kind) is some(word) {
        said.push(word.sentence)
      }
    }
  }

  if said.any(it => it.news is :ride_gained) and own.any(it => it.notice is not none) {
    said.push(Sentence { news: :reminder })
  }

  said
}

pub fn District.pass_days(edit self, days: Int) {
  @today += days
  for edit child in @children {
    if child.notice is some(it) and it.is_told and it.last_day < @today { child.notice = none }
  }
}

// Tries every walk that doesn't come back to a corner.
fn District.shortest_walk(self, child: Child, at: Int, visited: [Int]) -> Int? {
  if at == @schools[child.school] { return 0 }
  var lengths = List<Int>()
  for road in @roads {
    for (from, to) in [road.ends, (road.ends.1, road.ends.0)] {
      if from != at or visited.has(to) or not road.is_open_to(child.age) { continue }
      if @shortest_walk(child, to, visited + [at]) is some(rest) {
        lengths.push(road.meters + rest)
      }
    }
  }

  lengths.min()
}

test "the plain district gives the answers that were worked out by hand for the village" {
  village = District {
    roads: [
      Road { id: 1, ends: (0, 1), meters: 900, rulings: [:nobody, :from_age(7)] },
      Road { id: 2, ends: (3, 1), meters: 700, rulings: [:from_age(8)] },
      Road { id: 3, ends: (1, 2), meters: 600 },
      Road { id: 4, ends: (2, 3), meters: 800 },
    ],
    schools: [3],
  }

  children = [6, 7, 8].map(age => Child { id: "", age, home: 0, school: 0, parents: [] })
  expect children.map(it => village.outcome_for(it))
    == [:no_safe_walk, :too_far(2300), :walks(1600)]
}
