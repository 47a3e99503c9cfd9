// Adding and updating many pupils at once, from rows that were copied out of a spreadsheet.
import calls
import csv
import email { Email }
import unicode
import server/backend { ServerZone, Tx, User }
import server/private_rows { Private }
import ../share/measures { Age, Name }
import ./access
import ./access { registered }
import ./notices { day_of }
import ./office_changes { was_shown }
import ./pupils { Places, PupilDetails }
import ./rows { Pupil }
import ./spelling
import ./state { State }

pub data Tally { added: Int, updated: Int, unchanged: Int }

// ## What the claims mean

// Whether the paste has a row that gives these details.
spec fn is_row(db: State, pasted: Str, row: Pupil) -> Bool {
  opaque
  pupil_rows(pasted) returns rows and any (_, cells) in rows { reads_as(db, cells) == row }
}

// This isn't a spec function, so that a proof needn't show that the reading returns.
fn reads_as(db: State, cells: Cells) -> Pupil? {
  pupil_in(Places(db), cells) catch _ { return none }
}

spec fn has_row(db: State, pasted: Str, pupil: Pupil) -> Bool {
  any row: Pupil { is_row(db, pasted, row) and identity(row) == identity(pupil) }
}

// Whether each row is for a pupil on the register, who has its age and school.
spec fn has_every_row(db: State, pasted: Str) -> Bool {
  every row: Pupil {
    if is_row(db, pasted, row) { is_on_register(db, row) }
  }
}

spec fn is_on_register(db: State, row: Pupil) -> Bool {
  any id: Text {
    registered(db, id) is some(pupil) and agrees_with(row, pupil)
  }
}

spec fn agrees_with(row: Pupil, pupil: Pupil) -> Bool {
  identity(pupil) == identity(row) and pupil.age == row.age and pupil.school == row.school
}

// ## Saving

// Saves every row or none.
export mutation save(
  user: User,
  edit db: State,
  edit tx: Tx,
  zone: ServerZone,
  pasted: Text,
  shown: Text? = none,
) -> Tally {
  claim if succeeds { was_shown(old db, db, day_of(tx.now, zone), shown) }
  claim if succeeds { access.has_power(user, :keep_records) }
  claim if succeeds {
    every id: Text {
      notices.follows_qualifying(old db, db, id, tx.now, day_of(tx.now, zone))
    }
  }

  // A listed pupil takes their row's age and school.
  claim if succeeds {
    every id: Text {
      every row: Pupil {
        if is_row(old db, pasted, row)
            and registered(old db, id) is some(was)
            and identity(was) == identity(row) {
          registered(db, id) is some(now) and agrees_with(row, now)
        }
      }
    }
  }

  // The harm: a paste takes a child from their family, or shows them to another.
  claim if succeeds {
    every id: Text {
      if registered(old db, id) is some(was) {
        registered(db, id) is some(now)
          and (now.name, now.home, now.parents) == (was.name, was.home, was.parents)
          and (now == was or has_row(old db, pasted, was))
      }
    }
  }

  // Together, these say that pasting the same rows again changes no record.
  claim if succeeds { has_every_row(db, pasted) }
  claim if succeeds and has_every_row(old db, pasted) { identical(db.pupils, (old db).pupils) }

  access.permit(user, :keep_records)
  (before, rows) = (copy db, match_rows(db, user, pasted))
  prove every id: Text {
    if registered(before, id) is some(was) and rows.has(identity(was)) {
      has_row(before, pasted, was)
    }
  }

  prove if has_every_row(before, pasted) { changes_nobody(rows) }

  updated = update_listed(edit db, rows)
  added = add_new(edit db, edit tx, rows)
  office_changes.settle(before, edit db, edit tx, user, zone, :paste(pasted), shown)
  prove every _, row in rows { is_on_register(db, row.given) }
  prove every row: Pupil {
    if is_row(before, pasted, row) { is_on_register(db, row) }
  }

  Tally { added, updated, unchanged: rows.size - added - updated }
}

// Returns how many changed. This is all of a paste that can give a ride or take one, so it's all
// that a preview tries.
pub fn update_listed(edit db: State, rows: Rows) -> Int {
  proved require every who, row in rows { is_matched(db, who, row) }
  claim every id: Text {
    registered(db, id) == registered(old db, id).map(was => after_rows(rows, was))
  }

  claim if changes_nobody(rows) { identical(db.pupils, (old db).pupils) }

  var count = 0
  for _, row in rows {
    invariant every it: Text {
      if registered(old db, it) is some(pupil) and not _rest.has(identity(pupil)) {
        registered(db, it) == after_rows(rows, pupil)
      } else {
        registered(db, it) == registered(old db, it)
      }
    }

    (id, was) = row.listed else continue
    now = Pupil { ..was, age: row.given.age, school: row.given.school }
    if now == was { continue }
    db.pupils.put(id, Private(id, now))
    count += 1
  }

  count
}

spec fn changes_nobody(rows: Rows) -> Bool {
  every _, row in rows { row.listed is some((_, was)) and agrees_with(row.given, was) }
}

spec fn after_rows(rows: Rows, was: Pupil) -> Pupil {
  row = rows.get(identity(was)) else return was
  Pupil { ..was, age: row.given.age, school: row.given.school }
}

fn add_new(edit db: State, edit tx: Tx, rows: Rows) -> Int {
  proved require every _, row in rows { row.listed is none or is_on_register(db, row.given) }
  claim every id: Text {
    registered(old db, id) is none or registered(db, id) == registered(old db, id)
  }

  claim every _, row in rows { is_on_register(db, row.given) }
  claim if changes_nobody(rows) { identical(db.pupils, (old db).pupils) }

  added = rows.values().filter(row => row.listed is none)
  for done, row in added {
    invariant every earlier in added[..done] {
      any it: Text { registered(db, it) == earlier.given }
    }

    id = tx.new_id()
    db.pupils.insert(id, Private(id, row.given))
  }

  added.size
}

// ## Matching rows to pupils

// A row is for whoever has its identity. The form may have given one to several pupils.
pub type Identity { name: Text, home: Int }

fn identity(pupil: Pupil) -> Identity {
  Identity { name: spelling.loose_key(pupil.name), home: pupil.home }
}

// `listed` has the id and the record of the pupil whom it's for, unless they're new.
pub type Row { number: Int, given: Pupil, listed: (Text, Pupil)? }
pub type Rows = Map<Identity, Row>

spec fn is_matched(db: State, who: Identity, row: Row) -> Bool {
  identity(row.given) == who
    and (if row.listed is some((id, was)) { registered(db, id) == was and identity(was) == who })
    and every id: Text {
      if registered(db, id) is some(pupil) and identity(pupil) == who { row.listed == (id, pupil) }
    }
}

// Refuses the first row that's bad.
pub fn match_rows(db: State, user: User, pasted: Str) -> Rows {
  claim if succeeds {
    every who, row in result { is_row(db, pasted, row.given) and is_matched(db, who, row) }
  }

  claim if succeeds {
    every given: Pupil {
      if is_row(db, pasted, given) { result.get(identity(given))?.given == given }
    }
  }

  (places, register, lines) = (Places(db), by_identity(db, user), pupil_rows(pasted))
  var rows: Rows = Map()
  for done, (number, cells) in lines {
    invariant every _, row in rows { is_row(db, pasted, row.given) }
    invariant every who, row in rows { is_matched(db, who, row) }
    invariant every (_, earlier) in lines[..done] {
      if pupil_in(places, earlier) returns it { rows.get(identity(it))?.given == it }
    }

    given = pupil_in(places, cells) catch problem { fail refusal(number, problem.message) }
    prove is_row(db, pasted, given)
    who = identity(given)
    if rows.get(who) is some(earlier) {
      fail refusal(number, "{given.name} is already in row {earlier.number}.")
    }

    matches = register.get(who) else []
    if matches.size > 1 {
      fail refusal(
        number,
        "More than one pupil matches {given.name} at that corner. Edit their records instead.",
      )
    }

    if matches.first() is some((_, was)) and not given.parents.all(it => was.parents.has(it)) {
      fail refusal(number, "Pasting doesn't change addresses. Edit {was.name}'s record instead.")
    }

    rows[who] = Row { number, given, listed: matches.first() }
  }

  rows
}

fn by_identity(db: State, user: User) -> Map<Identity, List<(Text, Pupil)>> {
  claim if succeeds {
    every who, group in result {
      every (id, pupil) in group { registered(db, id) == pupil and identity(pupil) == who }
    }
  }

  claim if succeeds {
    every id: Text {
      if registered(db, id) is some(pupil) { result.get(identity(pupil))?.has((id, pupil)) == true }
    }
  }

  register = access.all_pupils(db, user)
  var found = Map<Identity, List<(Text, Pupil)>>()
  for done, (id, pupil) in register {
    invariant every it in register[..done] { found.get(identity(it.1))?.has(it) == true }

    found.get_or_insert(identity(pupil), []).push((id, pupil))
  }

  found
}

fn refusal(number: Int, problem: Str) -> calls.CallError {
  calls.invalid("Nothing was saved. Row {number}: {problem}", field: "pasted")
}

// ## Reading rows

// These are none if the line can't be read, which is only refused once the rows above it have
// passed.
type Cells = List<Text>?

// Leaves out any headings at the top.
fn pupil_rows(pasted: Str) -> List<(Int, Cells)> {
  filled = filled_rows(pasted)
  first = filled.find_where(((_, cells)) => not is_heading(cells))
    else fail calls.invalid("Paste at least one pupil's row.", field: "pasted")
  filled[first..]
}

// Gives the number and the cells of each line that isn't blank. The first of them decides what
// separates the cells, which is tabs if they were copied from a spreadsheet.
fn filled_rows(pasted: Str) -> List<(Int, Cells)> {
  text = pasted.replace("\r\r\n", "\n").replace("\r\n", "\n").replace("\r", "\n")
  var rows = List<(Int, Cells)>(), decided: csv.Separator? = none
  for at, line in text.split('\n') {
    if line.is_blank() { continue }
    separator: csv.Separator = decided else (if line.has('\t') { '\t' } else { ',' })
    cells = cells_in(line, separator)
    if cells is some(found) and found.all(cell => cell.is_blank()) { continue }
    decided = separator
    rows.push((at + 1, cells))
  }

  rows
}

// Each line is read by itself, so that no quotation mark reaches into the next.
fn cells_in(line: Str, separator: csv.Separator) -> Cells {
  leniency = csv.Leniency { quotes: :allow_stray, trim_around_quotes: true }
  rows = csv.rows(csv.repair(line, separator, leniency), separator) catch _ { return none }
  rows.first()
}

fn is_heading(cells: Cells) -> Bool { spelling.key(cells?.get(1) else "") == "age" }

fn pupil_in(places: Places, cells: Cells) -> Pupil {
  found = cells else fail calls.invalid(
    "It has a stray quotation mark. One that opens a cell has to be closed on the same line."
  )
  places.pupil_from(details_from(found))
}

fn details_from(cells: [Text]) -> PupilDetails {
  trimmed = cells.map(cell => Text(unicode.trim(cell)))
  [name, age, home, school, ..] =
    trimmed else fail calls.invalid("It needs a name, an age, a home corner and a school.")
  if trimmed[min(trimmed.size, 6)..].any(cell => not cell.is_empty()) {
    fail calls.invalid("It has more than six columns.")
  }

  PupilDetails {
    name: Name.of(name) else fail calls.invalid("A name has 1 to 100 characters."),
    age: Age.of(age.to_int() else 0) else fail calls.invalid("An age is a number from 3 to 21."),
    home,
    school,
    parent: address_from(trimmed.get(4) else ""),
    other_parent: address_from(trimmed.get(5) else ""),
  }
}

fn address_from(cell: Str) -> Email? {
  if cell.is_empty() { return none }
  Email.read(cell) else fail calls.invalid("A parent's email address isn't valid.")
}
