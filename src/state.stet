// What the server saves. Rows are held in memory, and each change is synced to a log on disk before
// the reply is sent. rules.stet has what every change has to obey.
part rules

import server/members
import server/private_rows { Private }
import server/saved_state
import server/store
import ../share/limits { Limits, usual_limits }
import ../share/measures { Name, NoticeDays, oldest_age, youngest_age }
import ./results { has_every_corner, qualifies }
import ./roles
import ./roles { Role }
import ./rows
import ./rows {
  Challenge, ChallengeKey, Corner, Notice, Pupil, Ruling, RulingKey, School, Split, Stretch,
}
import ./spelling

pub type State {
  // By user id. Show these to others, and not email addresses.
  pub names: store.Table<Text, Name> = store.Table(),

  // The address that each account signs in with, which is how a parent is matched to a pupil.
  pub addresses: store.Table<Text, Text> = store.Table(),

  // What's on the map is public, so it's numbered from a counter.
  last_number: Int = 0,
  pub corners: store.Table<Int, Corner> = store.Table(),
  pub stretches: store.Table<Int, Stretch, store.InMemory, StretchIndexes> = store.Table(),
  pub splits: store.Table<Int, Split> = store.Table(),  // by the id that the whole had
  pub schools: store.Table<Int, School> = store.Table(),
  pub limits: Limits = usual_limits,
  pub notice_days: NoticeDays = 14,
  pub readonly rulings: store.Table<RulingKey, Ruling> = store.Table(),
  pub year_started: Moment? = none,  // when every pupil was last made a year older

  // Those that are running, by the pupil's id.
  pub notices: store.Table<Text, Notice> = store.Table(),

  // Only access.stet can look inside these. A pupil may have two parents, so is their own owner.
  pub pupils: store.Table<Text, Private<Pupil>, store.InMemory, PupilIndexes> = store.Table(),
  pub challenges: store.Table<ChallengeKey, Private<Challenge>, store.InMemory, ChallengeIndexes> =
    store.Table(),
}

// What a private row holds. Only a claim can call this.
pub spec fn inside<T: Copy>(stored: Private<T>) -> T? {
  stored.read(private_rows.read_as(stored.owner))
}

pub data StretchIndexes {
  ends: store.Index<(Int, Int)>,
  corner: store.Index<Int>,
  split_from: store.Index<Int>,  // each earlier stretch that it inherited a ruling from
}

pub StretchIndexes is store.Indexes<Int, Stretch> {
  fn add_keys(edit self, _id: Int, stretch: Stretch) {
    // A second stretch between the same corners would be a way around a ruling on the first.
    @ends.add_unique(rows.ends(stretch.from, stretch.to))
    @corner.add(stretch.from)
    @corner.add(stretch.to)
    for (whole, _) in stretch.inherited { @split_from.add(whole) }
  }
}

pub data PupilIndexes {
  parent: store.Index<Text>,
  home: store.Index<Int>,
  school: store.Index<Int>,
}

pub PupilIndexes is store.Indexes<Text, Private<Pupil>> {
  fn add_keys(edit self, _id: Text, stored: Private<Pupil>) {
    claim every address: Text {
      @parent.has(address)
        == (old @parent.has(address) or inside(stored)?.parents.has(address) == true)
    }

    for address in stored.read_for_index(@parent).parents { @parent.add(address) }
    @home.add(stored.read_for_index(@home).home)
    @school.add(stored.read_for_index(@school).school)
  }
}

pub data ChallengeIndexes { author: store.Index<Text> }

pub ChallengeIndexes is store.Indexes<ChallengeKey, Private<Challenge>> {
  fn add_keys(edit self, _key: ChallengeKey, stored: Private<Challenge>) {
    @author.add(stored.owner)
  }
}

pub fn State.add_person(edit self, id: Str, name: Name, address: Str) {
  @names.put(id, name)
  @addresses.put(id, spelling.address(address))
}

// No other module can write to `rulings`, and main.stet claims that only `rulings.make` calls this.
pub fn State.add_ruling(edit self, key: RulingKey, ruling: Ruling) { @rulings.insert(key, ruling) }

pub fn State.new_number(edit self) -> Int {
  @last_number += 1
  @last_number
}

pub State is store.Tables

pub const database = saved_state.Database<State>.new()

// Users sign in with an email address that they've shown is theirs. Their session is in a cookie.
pub const store_options: saved_state.Options = saved_state.Options {
  members: members.Options {
    token_transport: :cookie,
    names: :confirmed_emails,
    // So that an admin who leaves can be removed by another.
    top_role: Role.admin.rank(),
  },
}

// The stretches that every walk is planned on.
pub spec fn State.roads(self) -> [Stretch] { @stretches.entries().map(entry => entry.1) }

pub spec fn State.differs_only_in_notices(self, other: State) -> Bool {
  identical(self, State { ..other, notices: @notices })
}

// Every change is proved to keep this true, and `State.invariants` tests it on the saved rows.
pub spec fn State.is_valid(self) -> Bool {
  every id: Int {
    if @stretches.row(id) is some(stretch) { stretch.id == id }
  }
}

pub proof fn new_state_is_valid() { claim State {}.is_valid() }

pub fn State.uses_corner(self, id: Int) -> Bool {
  @stretches.count_by(it => it.corner, id) > 0
    or @pupils.count_by(it => it.home, id) > 0
    or @schools.all().values().any(school => school.corner == id)
}

pub fn State.has_pupils_at(self, school: Int) -> Bool {
  @pupils.count_by(it => it.school, school) > 0
}
