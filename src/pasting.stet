// Adding and updating many pupils at once, from rows that were copied out of a spreadsheet.
import calls
import csv
import email { Email }
import unicode
import server/backend { ServerZone, Tx, User }
import server/private_rows { Private }
import ../share/measures { Age, Name }
import ./access
import ./notices { day_of }
import ./office_changes { settle }
import ./pupils { Places, PupilDetails }
import ./rows { Pupil }
import ./spelling
import ./state { State }

pub data Tally { added: Int, updated: Int, unchanged: Int }

// Saves every row or none.
export mutation save(
  user: User,
  edit db: State,
  edit tx: Tx,
  zone: ServerZone,
  pasted: Text,
  shown: Text? = none,
) -> Tally {
  access.permit(user, :keep_records)
  (before, changes) = (copy db, changes_in(db, user, pasted))
  update_listed(edit db, changes)
  for pupil in changes.added {
    id = tx.new_id()
    db.pupils.insert(id, Private(id, pupil))
  }

  // A family's letter doesn't say that anyone else's record has changed.
  settle(before, edit db, edit tx, user, day_of(tx.now, zone), shown, "changed a pupil's record")
  Tally { added: changes.added.size, updated: changes.updated.size, unchanged: changes.unchanged }
}

// This is all of a paste that can give a ride or take one, so it's all that a preview tries.
pub fn update_listed(edit db: State, changes: Changes) {
  for (id, pupil) in changes.updated { db.pupils.put(id, Private(id, pupil)) }
}

// ## Matching rows to pupils

// `updated` has each pupil's id and their new record.
pub type Changes { added: List<Pupil> = [], updated: List<(Text, Pupil)> = [], unchanged: Int = 0 }

// A row is for whoever has its identity. The form may have given one to several pupils.
data Identity { name: Text, home: Int }

fn identity(pupil: Pupil) -> Identity {
  Identity { name: spelling.loose_key(pupil.name), home: pupil.home }
}

pub fn changes_in(db: State, user: User, pasted: Str) -> Changes {
  (places, listed) = (Places(db), by_identity(access.all_pupils(db, user)))
  var changes = Changes {}, row_numbers = Map<Identity, Int>()
  for (number, cells) in read_rows(pasted) {
    if cells.all(cell => cell.is_blank()) or (row_numbers.is_empty() and is_heading(cells)) {
      continue
    }

    row = places.pupil_from(details_from(cells)) catch problem {
      fail refusal(number, problem.message)
    }

    who = identity(row)
    if row_numbers.get(who) is some(earlier) {
      fail refusal(number, "{row.name} is already in row {earlier}.")
    }

    row_numbers[who] = number
    match listed.get(who) {
      none => changes.added.push(row)
      some([(id, was)]) => {
        if not row.parents.all(address => was.parents.has(address)) {
          fail refusal(
            number,
            "Pasting doesn't change addresses. Edit {was.name}'s record instead.",
          )
        }

        now = Pupil { ..was, age: row.age, school: row.school }
        if now == was { changes.unchanged += 1 } else { changes.updated.push((id, now)) }
      }
      else => fail refusal(
        number,
        "More than one pupil matches {row.name} at that corner. Edit their records instead.",
      )
    }
  }

  if row_numbers.is_empty() {
    fail calls.invalid("Paste at least one pupil's row.", field: "pasted")
  }

  changes
}

fn by_identity(register: [(Text, Pupil)]) -> Map<Identity, List<(Text, Pupil)>> {
  var found = Map<Identity, List<(Text, Pupil)>>()
  for (id, pupil) in register { found.get_or_insert(identity(pupil), []).push((id, pupil)) }
  found
}

fn refusal(number: Int, problem: Str) -> calls.CallError {
  calls.invalid("Nothing was saved. Row {number}: {problem}", field: "pasted")
}

// ## Reading rows

// Gives each row's number and cells. A spreadsheet puts tabs between the cells that are copied from
// it.
fn read_rows(pasted: Str) -> List<(Int, List<Text>)> {
  separator: csv.Separator = if pasted.has('\t') { '\t' } else { ',' }
  text =
    csv.repair(pasted, separator, csv.Leniency { quotes: :allow_stray, trim_around_quotes: true })
  var reader = csv.reader(text, separator), rows = List<(Int, List<Text>)>()
  {
    while reader.next() { rows.push((reader.row_number, reader.row)) }
  } catch problem {
    fail calls.invalid(
      "Nothing was saved. Line {problem.line} has a stray quotation mark or line break.",
      field: "pasted",
    )
  }

  rows
}

fn is_heading(cells: [Text]) -> Bool { spelling.key(cells.get(1) else "") == "age" }

fn details_from(cells: [Text]) -> PupilDetails {
  trimmed = cells.map(cell => Text(unicode.trim(cell)))
  [name, age, home, school, ..] =
    trimmed else fail calls.invalid("It needs a name, an age, a home corner and a school.")
  if trimmed[min(trimmed.size, 6)..].any(cell => not cell.is_empty()) {
    fail calls.invalid("It has more than six columns.")
  }

  PupilDetails {
    name: Name.of(name) else fail calls.invalid("A name has 1 to 100 characters."),
    age: Age.of(age.to_int() else 0) else fail calls.invalid("An age is a number from 3 to 21."),
    home,
    school,
    parent: address_from(trimmed.get(4) else ""),
    other_parent: address_from(trimmed.get(5) else ""),
  }
}

fn address_from(cell: Str) -> Email? {
  if cell.is_empty() { return none }
  Email.read(cell) else fail calls.invalid("A parent's email address isn't valid.")
}
