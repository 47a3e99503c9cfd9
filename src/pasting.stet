// Adding many pupils at once, from rows that were copied out of a spreadsheet.
import calls
import csv
import email { Email }
import unicode
import server/backend { Tx, User }
import server/private_rows { Private }
import ../share/measures { Age, Name }
import ./access
import ./pupils { Places, PupilDetails }
import ./rows { Pupil }
import ./spelling
import ./state { State }

// Adds every row or none, and returns how many that was.
export mutation add_pupils(user: User, edit db: State, edit tx: Tx, pasted: Text) -> Int {
  access.permit(user, :keep_records)
  places = Places(db)
  var known = Set.of(access.all_pupils(db, user).map(((_, pupil)) => identity(pupil))), added = 0
  for (number, cells) in read_rows(pasted) {
    // Pasting only adds pupils, so it takes nobody's ride. The store's rules rest on that.
    invariant every it: Text {
      (old db).pupils.row(it) is none or identical(db.pupils.row(it), (old db).pupils.row(it))
    }

    if cells.all(cell => cell.is_blank()) or (added == 0 and is_heading(cells)) { continue }
    pupil = places.pupil_from(details_from(cells)) catch problem {
      fail refusal(number, problem.message)
    }

    if not known.add(identity(pupil)) { fail refusal(number, "{pupil.name} is already listed.") }
    id = tx.new_id()
    db.pupils.insert(id, Private(id, pupil))
    added += 1
  }

  if added == 0 {
    fail calls.invalid("Paste at least one pupil's row.", field: "pasted")
  }

  added
}

// This keeps a list that's pasted twice from putting everyone on the register twice.
fn identity(pupil: Pupil) -> (Text, Int) { (spelling.loose_key(pupil.name), pupil.home) }

fn refusal(number: Int, problem: Str) -> calls.CallError {
  calls.invalid("Nobody was added. Row {number}: {problem}", field: "pasted")
}

// Gives each row's number and cells. A spreadsheet puts tabs between the cells that are copied from
// it.
fn read_rows(pasted: Str) -> List<(Int, List<Text>)> {
  separator: csv.Separator = if pasted.has('\t') { '\t' } else { ',' }
  text =
    csv.repair(pasted, separator, csv.Leniency { quotes: :allow_stray, trim_around_quotes: true })
  var reader = csv.reader(text, separator), rows = List<(Int, List<Text>)>()
  {
    while reader.next() { rows.push((reader.row_number, reader.row)) }
  } catch problem {
    fail calls.invalid(
      "Nobody was added. Line {problem.line} has a stray quotation mark or line break.",
      field: "pasted",
    )
  }

  rows
}

fn is_heading(cells: [Text]) -> Bool { spelling.key(cells.get(1) else "") == "age" }

fn details_from(cells: [Text]) -> PupilDetails {
  trimmed = cells.map(cell => Text(unicode.trim(cell)))
  [name, age, home, school, ..] =
    trimmed else fail calls.invalid("It needs a name, an age, a home corner and a school.")
  if trimmed[min(trimmed.size, 6)..].any(cell => not cell.is_empty()) {
    fail calls.invalid("It has more than six columns.")
  }

  PupilDetails {
    name: Name.of(name) else fail calls.invalid("A name has 1 to 100 characters."),
    age: Age.of(age.to_int() else 0) else fail calls.invalid("An age is a number from 3 to 21."),
    home,
    school,
    parent: address_from(trimmed.get(4) else ""),
    other_parent: address_from(trimmed.get(5) else ""),
  }
}

fn address_from(cell: Str) -> Email? {
  if cell.is_empty() { return none }
  Email.read(cell) else fail calls.invalid("A parent's email address isn't valid.")
}
