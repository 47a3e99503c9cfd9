// What every change has to obey, whichever mutation, job or sign-up makes it. If a rule is broken,
// nothing is saved. Each `proved require` also shows that no mutation can break its rule.
part of state

pub State is saved_state.Stored {
  keeps_members = true
  keeps_jobs = true
  staff_role = Role.admin.rank()  // The lowest rank for an export that takes `Staff`.

  fn rules(before: State, after: State, edit tx: saved_state.Tx) {
    // A new table won't compile until it's listed here, as a reminder to give it a rule.
    State {
      names: _,
      addresses: _,
      last_number: _,
      corners: _,
      stretches: _,
      splits: _,
      schools: _,
      limits: _,
      notice_days: _,
      rulings: _,
      year_started: _,
      notices: _,
      pupils: _,
      challenges: _,
    } = after

    (user_id, role) = (copy tx.user_id, roles.with_rank(tx.role))

    tx.guard_rule(
      "only an admin can set someone else's name or address",
      role.may(:manage_people) or only_own_account_changes(before, after, user_id),
    )
    tx.guard_rule("an account's address never changes", addresses_stay(before, after))
    tx.guard_rule(
      "an account has just the address that it has shown is its own",
      addresses_follow_accounts(before, after, tx.members),
    )

    by_office = role.may(:keep_records) or records_stay(before, after)
    kept_by_office = tx.keeps_rule("only the office changes the records", by_office)
    proved require kept_by_office

    kept_in_place =
      tx.keeps_rule("a stretch is never moved to other corners", stretches_stay_put(before, after))
    proved require kept_in_place

    kept_whole = tx.keeps_rule(
      "a split puts two halves in a stretch's place, and stays on record",
      splits_keep_the_road(before, after),
    )
    proved require kept_whole

    kept_history = tx.keeps_rule(
      "a stretch that's been challenged or ruled on isn't removed",
      only_fresh_stretches_go(before, after),
    )
    proved require kept_history

    kept_authors = tx.keeps_rule(
      "only its author makes or withdraws a challenge",
      only_own_challenges_change(before, after, user_id),
    )
    proved require kept_authors

    kept_for_parents = tx.keeps_rule(
      "only the parent of a pupil makes a challenge",
      only_parents_challenge(before, after),
    )
    proved require kept_for_parents

    kept_answered = tx.keeps_rule(
      "a challenge that has been answered never changes",
      only_waiting_challenges_change(before, after),
    )
    proved require kept_answered

    by_committee = only_own_rulings_are_added(before, after, user_id, tx.now, role)
    kept_by_committee =
      tx.keeps_rule("rulings are only added, by a committee member in their own name", by_committee)
    proved require kept_by_committee

    kept_in_step = tx.keeps_rule(
      "who may walk a stretch changes just as a new ruling says",
      stretches_follow_rulings(before, after),
    )
    proved require kept_in_step

    kept_while_closed = tx.keeps_rule(
      "no more ages are let onto a stretch while it's closed",
      closed_stretches_are_not_eased(before, after),
    )
    proved require kept_while_closed

    kept_impartial = tx.keeps_rule(
      "nobody rules on their own challenge",
      no_own_challenge_is_answered(before, after, user_id),
    )
    proved require kept_impartial

    kept_notice = tx.keeps_rule(
      "a notice is given by staff, starts untold and is never shortened",
      notices_are_given_in_full(before, after, tx.now, role),
    )
    proved require kept_notice

    kept_telling = tx.keeps_rule(
      "a family is told once, by a letter in time or by the office in its own name",
      families_are_told_once(before, after, user_id, tx.now, role),
    )
    proved require kept_telling

    if not tx.skips_proof {
      proved require if before.is_valid() { after.is_valid() }
      proved require if has_every_corner(before) { keeps_every_bus(before, after, user_id) }
    }
  }

  // A release also tests these on the rows that it starts with.
  fn invariants(before: State, after: State, edit checks: saved_state.Checks) {
    State { corners, stretches, schools, pupils, notices, .. } = after

    has_own_id = stretches.all_changes(before.stretches, (id, _, now) => (now?.id else id) == id)
    checks.guard_rule("a stretch is saved under its own id", has_own_id)
    checks.guard_rule("every corner that's in use is on the map", corners_exist(before, after))

    places_exist = pupils.all_changes(before.pupils, (_, _, now) => {
      stored = now else return true
      pupil = stored.read(private_rows.read_as(stored.owner)) else return false
      corners.has(pupil.home) and schools.has(pupil.school)
    })

    schools_stay = schools.all_changes(
      before.schools,
      (id, _, _) => schools.has(id) or not after.has_pupils_at(id),
    )
    checks.guard_rule("a pupil's home and school are on the map", places_exist and schools_stay)

    are_listed = notices.all_changes(before.notices, (id, _, now) => now is none or pupils.has(id))
      and pupils.all_changes(before.pupils, (id, _, now) => now is not none or not notices.has(id))
    checks.guard_rule("a notice is for a pupil on the register", are_listed)
  }
}

// ## Accounts

fn only_own_account_changes(before: State, after: State, user_id: Str) -> Bool {
  after.names.all_changes(before.names, (id, _, _) => id == user_id)
    and after.addresses.all_changes(before.addresses, (id, _, _) => id == user_id)
}

// Changing one would show someone another family's children.
fn addresses_stay(before: State, after: State) -> Bool {
  after.addresses.all_changes(before.addresses, (_, was, now) => was is none or now is none)
}

// An address only goes when its account does, so it can't be taken away and then put back as
// another family's.
fn addresses_follow_accounts(before: State, after: State, accounts: members.Members) -> Bool {
  after.addresses.all_changes(before.addresses, (id, _, now) => is_own(now, accounts.get(id)))
}

fn is_own(address: Text?, account: members.Member?) -> Bool {
  member = account else return address is none
  not member.unconfirmed and address == spelling.address(member.name)
}

// ## The office's records

// A ruling changes two of a stretch's fields, which have a rule of their own.
fn records_stay(before: State, after: State) -> Bool {
  after.corners.all_changes(before.corners, (_, _, _) => false)
    and after.stretches.all_changes(before.stretches, (_, was, now) => match (was, now) {
      (some(a), some(b)) => b == Stretch { ..a, walkers: b.walkers, rulings_made: b.rulings_made }
      else => false
    })
    and after.splits.all_changes(before.splits, (_, _, _) => false)
    and after.schools.all_changes(before.schools, (_, _, _) => false)
    and after.pupils.all_changes(before.pupils, (_, _, _) => false)
    and after.limits == before.limits
    and after.notice_days == before.notice_days
    and after.year_started == before.year_started
}

fn stretches_stay_put(before: State, after: State) -> Bool {
  after.stretches.all_changes(before.stretches, (_, was, now) => match (was, now) {
    (some(a), some(b)) => a.from == b.from and a.to == b.to
    else => true
  })
}

// A challenge that was waiting on the whole could never be answered.
fn splits_keep_the_road(before: State, after: State) -> Bool {
  after.splits.all_changes(before.splits, (id, was, now) => {
    (none, some(split)) = (was, now) else return false
    first = after.stretches.get(split.halves.0) else return false
    second = after.stretches.get(split.halves.1) else return false
    before.stretches.get(id) == split.whole
      and not after.stretches.has(id)
      and split.whole.is_split_into(first, second)
      and not before.corners.has(first.to)
      and after.challenges.count_under((id, split.whole.rulings_made)) == 0
  })
}

fn only_fresh_stretches_go(before: State, after: State) -> Bool {
  after.stretches.all_changes(before.stretches, (id, was, now) => {
    now is not none
      or (was?.rulings_made == 0 and after.challenges.count_under(id) == 0)
      or (after.splits.has(id) and not before.splits.has(id))
  })
}

fn corners_exist(before: State, after: State) -> Bool {
  State { corners, stretches, schools, .. } = after
  stretches.all_new_values(before.stretches, stretch => stretch.from, id => corners.has(id))
    and stretches.all_new_values(before.stretches, stretch => stretch.to, id => corners.has(id))
    and schools.all_new_values(before.schools, school => school.corner, id => corners.has(id))
    and corners.all_changes(
      before.corners,
      (id, _, now) => now is not none or not after.uses_corner(id),
    )
}

// ## Challenges

fn only_own_challenges_change(before: State, after: State, user_id: Str) -> Bool {
  after.challenges.all_changes(before.challenges, ((_, _, author), _, now) => {
    author == user_id and (now is none or now?.owner == user_id)
  })
}

// Someone whose child has left the register can still withdraw theirs.
fn only_parents_challenge(before: State, after: State) -> Bool {
  after.challenges.all_changes(before.challenges, ((_, _, author), _, now) => {
    now is none
      or (after.addresses.get(author) is some(address)
        and after.pupils.count_by(it => it.parent, address) > 0)
  })
}

fn only_waiting_challenges_change(before: State, after: State) -> Bool {
  after.challenges.all_changes(before.challenges, ((stretch_id, round, _), _, _) => {
    after.stretches.get(stretch_id)?.rulings_made == round
  })
}

// ## Rulings

fn only_own_rulings_are_added(
  before: State,
  after: State,
  user_id: Str,
  time: Moment,
  role: Role,
) -> Bool {
  after.rulings.all_changes(before.rulings, (_, was, now) => {
    role is :committee and was is none and now?.member == user_id and now?.made_at == time
  })
}

fn stretches_follow_rulings(before: State, after: State) -> Bool {
  rulings_take_effect = after.rulings.all_changes(before.rulings, ((id, number), _, now) => {
    after.stretches.get(id) is some(stretch)
      and stretch.rulings_made == number
      and now?.walkers == stretch.walkers
  })

  nothing_else_does = after.stretches.all_changes(
    before.stretches,
    (id, was, now) => match (was, now) {
      (_, none) => true
      (none, some(added)) => is_unruled(added) or is_new_half(before, after, id)
      (some(a), some(b)) if a.inherited != b.inherited => false
      (some(a), some(b)) if a.rulings_made == b.rulings_made => a.walkers == b.walkers
      (some(a), some(b)) => b.rulings_made > a.rulings_made
        and b.rulings_made - 1 == a.rulings_made
        and not before.rulings.has((id, b.rulings_made))
        and after.rulings.has((id, b.rulings_made))
    },
  )

  rulings_take_effect and nothing_else_does
}

fn is_unruled(stretch: Stretch) -> Bool {
  stretch.walkers is :any_age and stretch.rulings_made == 0 and stretch.inherited.is_empty()
}

// `splits_keep_the_road` sees to it that such a stretch has the rulings of its whole.
fn is_new_half(before: State, after: State, id: Int) -> Bool {
  not after.splits.all_changes(before.splits, (_, _, now) => {
    now?.halves.0 != id and now?.halves.1 != id
  })
}

// No walk uses a closed stretch, so its case can't show who would lose a ride once it reopens.
fn closed_stretches_are_not_eased(before: State, after: State) -> Bool {
  after.stretches.all_changes(before.stretches, (_, was, now) => match (was, now) {
    (some(a), some(b)) if a.is_closed or b.is_closed => admits_no_new_age(a, b)
    else => true
  })
}

fn admits_no_new_age(was: Stretch, now: Stretch) -> Bool {
  claim if now.walkers == was.walkers { result }

  every age in youngest_age..=oldest_age {
    was.walkers.include(age) or not now.walkers.include(age)
  }
}

fn no_own_challenge_is_answered(before: State, after: State, user_id: Str) -> Bool {
  after.rulings.all_changes(before.rulings, ((id, _), _, _) => {
    before.stretches.get(id) is some(stretch)
      and not before.challenges.has((id, stretch.rulings_made, user_id))
  })
}

// ## Notices

// The harm: a child on the register is left with no bus, and no warning. One who stops qualifying
// starts a notice. After that only a job can stop their bus, once their family has been told, and
// `notices.end_due` claims that it waits for the last day to pass.
spec fn keeps_every_bus(before: State, after: State, user_id: Str) -> Bool {
  every id: Text {
    if qualifies(after, id) == false {
      if qualifies(before, id) == true {
        after.notices.row(id)?.is_told() == false
      } else if before.notices.row(id) is some(notice) {
        after.notices.row(id) is not none or (notice.is_told() and user_id == "")
      }
    }
  }
}

// A job may end a notice once its family has been told, but never one that's untold.
fn notices_are_given_in_full(before: State, after: State, time: Moment, role: Role) -> Bool {
  after.notices.all_changes(before.notices, (_, was, now) => {
    notice = now else return role.may(:review) or was?.is_told() == true
    if was is some(earlier) {
      if notice.last_day < earlier.last_day { return false }
      if (notice.id, notice.given_at) == (earlier.id, earlier.given_at) { return true }
    }

    role.may(:review) and notice.given_at == time and not notice.is_told()
  })
}

fn families_are_told_once(
  before: State,
  after: State,
  user_id: Str,
  time: Moment,
  role: Role,
) -> Bool {
  after.notices.all_changes(before.notices, (_, was, now) => {
    (some(earlier), some(notice)) = (was, now) else return true
    notice == earlier or match notice.telling {
      :untold(_) => not earlier.is_told() or role.may(:review)
      :by_letter => not earlier.is_told() and user_id == "" and time <= notice.given_at + 72h
      :in_person(officer) =>
        not earlier.is_told() and role.may(:keep_records) and officer == user_id
    }
  })
}
