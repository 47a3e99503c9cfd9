// Adding and updating many pupils at once, from rows that were copied out of a spreadsheet.
// pasted_rows.stet reads them, paste_matching.stet finds whom they're for, and this saves them.
import server/backend { ServerZone, Tx, User }
import server/private_rows { Private }
import ./access
import ./access { registered }
import ./notices { day_of }
import ./office_changes { was_shown }
import ./paste_matching { Entries, identity, is_given, is_matched, match_rows }
import ./rows { Pupil }
import ./state { State }

pub data Tally { added: Int, updated: Int, unchanged: Int }

// ## What the claims mean

spec fn has_row(db: State, pasted: Str, pupil: Pupil) -> Bool {
  any given: Pupil {
    is_given(db, pasted, given) and identity(given) == identity(pupil)
  }
}

// Whether each row is for a pupil on the register, who has its age and school.
spec fn has_every_row(db: State, pasted: Str) -> Bool {
  every given: Pupil {
    if is_given(db, pasted, given) { is_on_register(db, given) }
  }
}

spec fn is_on_register(db: State, given: Pupil) -> Bool {
  any id: Text {
    registered(db, id) is some(pupil) and agrees_with(given, pupil)
  }
}

spec fn agrees_with(given: Pupil, pupil: Pupil) -> Bool {
  identity(pupil) == identity(given) and pupil.age == given.age and pupil.school == given.school
}

// ## Saving

// Saves every row or none.
export mutation save(
  user: User,
  edit db: State,
  edit tx: Tx,
  zone: ServerZone,
  pasted: Text,
  shown: Text? = none,
) -> Tally {
  claim if succeeds { was_shown(old db, db, day_of(tx.now, zone), shown) }
  claim if succeeds { access.has_power(user, :keep_records) }
  claim if succeeds {
    every id: Text {
      notices.follows_qualifying(old db, db, id, tx.now, day_of(tx.now, zone))
    }
  }

  // A listed pupil takes their row's age and school.
  claim if succeeds {
    every id: Text {
      every given: Pupil {
        if is_given(old db, pasted, given)
            and registered(old db, id) is some(was)
            and identity(was) == identity(given) {
          registered(db, id) is some(now) and agrees_with(given, now)
        }
      }
    }
  }

  // The harm: a paste takes a child from their family, or shows them to another.
  claim if succeeds {
    every id: Text {
      if registered(old db, id) is some(was) {
        registered(db, id) is some(now)
          and (now.name, now.home, now.parents) == (was.name, was.home, was.parents)
          and (now == was or has_row(old db, pasted, was))
      }
    }
  }

  // Together, these say that pasting the same rows again changes no record.
  claim if succeeds { has_every_row(db, pasted) }
  claim if succeeds and has_every_row(old db, pasted) { identical(db.pupils, (old db).pupils) }

  access.permit(user, :keep_records)
  (before, entries) = (copy db, match_rows(db, user, pasted))
  prove every id: Text {
    if registered(before, id) is some(was) and entries.has(identity(was)) {
      has_row(before, pasted, was)
    }
  }

  prove if has_every_row(before, pasted) { changes_nobody(entries) }

  updated = update_listed(edit db, entries)
  added = add_new(edit db, edit tx, entries)
  office_changes.settle(before, edit db, edit tx, user, zone, :paste(pasted), shown)
  prove every _, entry in entries { is_on_register(db, entry.given) }
  prove every given: Pupil {
    if is_given(before, pasted, given) { is_on_register(db, given) }
  }

  Tally { added, updated, unchanged: entries.size - added - updated }
}

// Returns how many changed. This is all of a paste that can give a ride or take one, so it's all
// that a preview tries.
pub fn update_listed(edit db: State, entries: Entries) -> Int {
  proved require every who, entry in entries { is_matched(db, who, entry) }
  claim every id: Text {
    registered(db, id) == registered(old db, id).map(was => after_paste(entries, was))
  }

  claim if changes_nobody(entries) { identical(db.pupils, (old db).pupils) }

  var count = 0
  for _, entry in entries {
    invariant every it: Text {
      if registered(old db, it) is some(pupil) and not _rest.has(identity(pupil)) {
        registered(db, it) == after_paste(entries, pupil)
      } else {
        registered(db, it) == registered(old db, it)
      }
    }

    (id, was) = entry.listed else continue
    now = Pupil { ..was, age: entry.given.age, school: entry.given.school }
    if now == was { continue }
    db.pupils.put(id, Private(id, now))
    count += 1
  }

  count
}

spec fn changes_nobody(entries: Entries) -> Bool {
  every _, entry in entries {
    entry.listed is some((_, was)) and agrees_with(entry.given, was)
  }
}

spec fn after_paste(entries: Entries, was: Pupil) -> Pupil {
  entry = entries.get(identity(was)) else return was
  Pupil { ..was, age: entry.given.age, school: entry.given.school }
}

fn add_new(edit db: State, edit tx: Tx, entries: Entries) -> Int {
  proved require every _, entry in entries {
    entry.listed is none or is_on_register(db, entry.given)
  }

  claim every id: Text {
    registered(old db, id) is none or registered(db, id) == registered(old db, id)
  }

  claim every _, entry in entries { is_on_register(db, entry.given) }
  claim if changes_nobody(entries) { identical(db.pupils, (old db).pupils) }

  added = entries.values().filter(entry => entry.listed is none)
  for done, entry in added {
    invariant every earlier in added[..done] {
      any it: Text { registered(db, it) == earlier.given }
    }

    id = tx.new_id()
    db.pupils.insert(id, Private(id, entry.given))
  }

  added.size
}
