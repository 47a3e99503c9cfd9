// Finding whom each pasted row is for, and refusing a paste that has a bad one.
import calls
import server/backend { User }
import ./access
import ./access { registered }
import ./pasted_rows { Row, pupil_in, rows_in }
import ./pupils { Places }
import ./rows { Pupil }
import ./spelling
import ./state { State }

// A row is for whoever has its identity. The form may have given one to several pupils.
pub type Identity { name: Text, home: Int }

pub fn identity(pupil: Pupil) -> Identity {
  Identity { name: spelling.loose_key(pupil.name), home: pupil.home }
}

// `given` is the record that a row gives. `listed` has the id and the record of the pupil whom it's
// for, unless they're new.
pub type Entry { row_number: Int, pub readonly given: Pupil, pub readonly listed: (Text, Pupil)? }
pub type Entries = Map<Identity, Entry>

// Whether the paste has a row that gives this record.
pub spec fn is_given(db: State, pasted: Str, given: Pupil) -> Bool {
  opaque
  rows_in(pasted) returns rows and any row in rows { reads_as(db, row) == given }
}

// This isn't a spec function, so that a proof needn't show that the reading returns.
fn reads_as(db: State, row: Row) -> Pupil? {
  pupil_in(Places(db), row) catch _ { return none }
}

pub spec fn is_matched(db: State, who: Identity, entry: Entry) -> Bool {
  identity(entry.given) == who
    and (if entry.listed is some((id, was)) { registered(db, id) == was and identity(was) == who })
    and every id: Text {
      if registered(db, id) is some(pupil) and identity(pupil) == who {
        entry.listed == (id, pupil)
      }
    }
}

// Refuses the first row that's bad.
pub fn match_rows(db: State, user: User, pasted: Str) -> Entries {
  claim if succeeds {
    every who, entry in result {
      is_given(db, pasted, entry.given) and is_matched(db, who, entry)
    }
  }

  claim if succeeds {
    every given: Pupil {
      if is_given(db, pasted, given) { result.get(identity(given))?.given == given }
    }
  }

  (places, register, rows) = (Places(db), by_identity(db, user), rows_in(pasted))
  var entries: Entries = Map()
  for done, row in rows {
    invariant every _, entry in entries { is_given(db, pasted, entry.given) }
    invariant every who, entry in entries { is_matched(db, who, entry) }
    invariant every earlier in rows[..done] {
      if pupil_in(places, earlier) returns it { entries.get(identity(it))?.given == it }
    }

    given = pupil_in(places, row) catch problem { fail refusal(row, problem.message) }
    prove is_given(db, pasted, given)
    who = identity(given)
    if entries.get(who) is some(earlier) {
      fail refusal(row, "{given.name} is already in row {earlier.row_number}.")
    }

    namesakes = register.get(who) else []
    if namesakes.size > 1 {
      fail refusal(
        row,
        "More than one pupil matches {given.name} at that corner. Edit their records instead.",
      )
    }

    if namesakes.first() is some((_, was)) and not given.parents.all(it => was.parents.has(it)) {
      fail refusal(row, "Pasting doesn't change addresses. Edit {was.name}'s record instead.")
    }

    entries[who] = Entry { row_number: row.number, given, listed: namesakes.first() }
  }

  entries
}

fn by_identity(db: State, user: User) -> Map<Identity, List<(Text, Pupil)>> {
  claim if succeeds {
    every who, group in result {
      every (id, pupil) in group { registered(db, id) == pupil and identity(pupil) == who }
    }
  }

  claim if succeeds {
    every id: Text {
      if registered(db, id) is some(pupil) { result.get(identity(pupil))?.has((id, pupil)) == true }
    }
  }

  register = access.all_pupils(db, user)
  var found = Map<Identity, List<(Text, Pupil)>>()
  for done, (id, pupil) in register {
    invariant every it in register[..done] { found.get(identity(it.1))?.has(it) == true }

    found.get_or_insert(identity(pupil), []).push((id, pupil))
  }

  found
}

fn refusal(row: Row, problem: Str) -> calls.CallError {
  calls.invalid("Nothing was saved. Row {row.number}: {problem}", field: "pasted")
}
