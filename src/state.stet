// What the server saves, and the rules that it follows. Rows are held in memory, and each change is
// synced to a log on disk before the reply is sent.
import server/members
import server/private_rows { Private }
import server/saved_state
import server/store
import ../share/limits { Limits, usual_limits }
import ../share/measures { Name }
import ./spelling
import ./roles
import ./roles { Role }
import ./rows
import ./rows { Challenge, ChallengeKey, Corner, Pupil, School, Stretch }

pub type State {
  // By user id. Show these to others, and not email addresses.
  pub names: store.Table<Text, Name> = store.Table(),

  // The address that each account signs in with, which is how a parent is matched to a pupil.
  pub addresses: store.Table<Text, Text> = store.Table(),

  // What's on the map is public, so it's numbered from a counter.
  last_number: Int = 0,
  pub corners: store.Table<Int, Corner> = store.Table(),
  pub stretches: store.Table<Int, Stretch, store.InMemory, StretchIndexes> = store.Table(),
  pub schools: store.Table<Int, School> = store.Table(),
  pub limits: Limits = usual_limits,

  // Only access.stet can look inside these. A pupil may have two parents, so is their own owner.
  pub pupils: store.Table<Text, Private<Pupil>, store.InMemory, PupilIndexes> = store.Table(),
  pub challenges: store.Table<ChallengeKey, Private<Challenge>, store.InMemory, ChallengeIndexes> =
    store.Table(),
}

pub data StretchIndexes { ends: store.Index<(Int, Int)>, corner: store.Index<Int> }

pub StretchIndexes is store.Indexes<Int, Stretch> {
  fn add_keys(edit self, _id: Int, stretch: Stretch) {
    // A second stretch between the same corners would be a way around a ruling on the first.
    @ends.add_unique(rows.ends(stretch.from, stretch.to))
    @corner.add(stretch.from)
    @corner.add(stretch.to)
  }
}

pub data PupilIndexes {
  parent: store.Index<Text>,
  home: store.Index<Int>,
  school: store.Index<Int>,
}

pub PupilIndexes is store.Indexes<Text, Private<Pupil>> {
  fn add_keys(edit self, _id: Text, stored: Private<Pupil>) {
    for address in stored.read_for_index(@parent).parents { @parent.add(address) }
    @home.add(stored.read_for_index(@home).home)
    @school.add(stored.read_for_index(@school).school)
  }
}

pub data ChallengeIndexes { author: store.Index<Text> }

pub ChallengeIndexes is store.Indexes<ChallengeKey, Private<Challenge>> {
  fn add_keys(edit self, _key: ChallengeKey, stored: Private<Challenge>) {
    @author.add(stored.owner)
  }
}

pub fn State.add_person(edit self, id: Str, name: Name, address: Str) {
  @names.put(id, name)
  @addresses.put(id, spelling.address(address))
}

pub fn State.new_number(edit self) -> Int {
  @last_number += 1
  @last_number
}

pub State is store.Tables

pub const database = saved_state.Database<State>.new()

// Users sign in with an email address that they've shown is theirs. Their session is in a cookie.
pub const store_options: saved_state.Options = saved_state.Options {
  members: members.Options {
    token_transport: :cookie,
    names: :confirmed_emails,
    // So that an admin who leaves can be removed by another. Any admin can then demote or disable
    // the rest, so say that in your README.
    top_role: Role.admin.rank(),
  },
}

pub State is saved_state.Stored {
  keeps_members = true
  keeps_jobs = true
  staff_role = Role.admin.rank()  // The lowest rank for an export that takes `Staff`.

  // This runs after every change, whichever mutation, job or sign-up made it. If a rule is broken,
  // nothing is saved. Each `proved require` shows that no mutation can break its rule.
  fn rules(before: State, after: State, edit tx: saved_state.Tx) {
    State {
      names,
      addresses,
      last_number: _,
      corners,
      stretches,
      schools,
      limits,
      pupils,
      challenges,
    } = after

    role = roles.with_rank(tx.role)

    only_own_name = names.all_changes(before.names, (member_id, _, _) => member_id == tx.user_id)
      and addresses.all_changes(before.addresses, (member_id, _, _) => member_id == tx.user_id)
    tx.guard_rule(
      "only an admin can set someone else's name or address",
      only_own_name or role.may(:manage_people),
    )

    // Changing it would show someone another family's children.
    same_address =
      addresses.all_changes(before.addresses, (_, was, now) => was is none or now is none)
    tx.guard_rule("an account's address never changes", same_address)

    same_records = corners.all_changes(before.corners, (_, _, _) => false)
      and stretches.all_changes(before.stretches, (_, _, _) => false)
      and schools.all_changes(before.schools, (_, _, _) => false)
      and pupils.all_changes(before.pupils, (_, _, _) => false)
      and limits == before.limits
    kept_records =
      tx.keeps_rule("only the office changes the records", same_records or role.may(:keep_records))
    proved require kept_records

    stays_put = stretches.all_changes(before.stretches, (_, was, now) => match (was, now) {
      (some(a), some(b)) => a.from == b.from and a.to == b.to
      else => true
    })

    kept_in_place = tx.keeps_rule("a stretch is never moved to other corners", stays_put)
    proved require kept_in_place

    own_challenges = challenges.all_changes(before.challenges, (key, _, now) => {
      key.2 == tx.user_id and (now is none or now?.owner == tx.user_id)
    })

    kept_own_challenges =
      tx.keeps_rule("only its author makes or withdraws a challenge", own_challenges)
    proved require kept_own_challenges

    is_waiting = challenges.all_changes(before.challenges, (key, _, _) => {
      stretches.get(key.0)?.rulings_made == key.1
    })

    kept_answered = tx.keeps_rule("a challenge that has been answered never changes", is_waiting)
    proved require kept_answered

    has_no_history = stretches.all_changes(before.stretches, (id, was, now) => {
      now is not none or (was?.rulings_made == 0 and challenges.count_under(id) == 0)
    })

    kept_history =
      tx.keeps_rule("a stretch that's been challenged or ruled on isn't removed", has_no_history)
    proved require kept_history
  }

  // A release also tests these on the rows that it starts with.
  fn invariants(before: State, after: State, edit checks: saved_state.Checks) {
    State { corners, stretches, schools, pupils, .. } = after

    has_own_id = stretches.all_changes(before.stretches, (id, _, now) => (now?.id else id) == id)
    checks.guard_rule("a stretch is saved under its own id", has_own_id)

    corners_exist = stretches.all_new_values(
      before.stretches,
      stretch => (stretch.from, stretch.to),
      ((from, to)) => corners.has(from) and corners.has(to),
    )
      and schools.all_new_values(before.schools, school => school.corner, id => corners.has(id))
      and corners.all_changes(
        before.corners,
        (id, _, _) => corners.has(id) or not after.uses_corner(id),
      )
    checks.guard_rule("every corner that's in use is on the map", corners_exist)

    places_exist = pupils.all_changes(before.pupils, (_, _, now) => {
      stored = now else return true
      pupil = stored.read(private_rows.read_as(stored.owner)) else return false
      corners.has(pupil.home) and schools.has(pupil.school)
    })
      and schools.all_changes(
        before.schools,
        (id, _, _) => schools.has(id) or not after.has_pupils_at(id),
      )
    checks.guard_rule("a pupil's home and school are on the map", places_exist)
  }
}

pub fn State.uses_corner(self, id: Int) -> Bool {
  @stretches.count_by(it => it.corner, id) > 0
    or @pupils.count_by(it => it.home, id) > 0
    or @schools.all().values().any(school => school.corner == id)
}

pub fn State.has_pupils_at(self, school: Int) -> Bool {
  @pupils.count_by(it => it.school, school) > 0
}
