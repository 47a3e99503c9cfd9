// Who hears what of a change. letters.stet posts it.
import ./access { registered }
import ./results { qualifies }
import ./rows { ChallengeKey, Stretch }
import ./shifts { Shift, is_whole_list, must_be_listed }
import ./state { State }

// Why someone is told. A letter gives each that applies, in this order.
pub table Concern | gives_notice: Bool {
  ride_lost       | true
  fresh_notice    | true
  ride_gained     | false
  new_route       | false
  challenged      | false
}

// `pupil` is the id of the child that it's about, if any.
pub data Item { concern: Concern, pupil: Text? }

// The news for each address that has any.
pub type News = Map<Text, Set<Item>>

spec fn hears(news: News, address: Str, item: Item) -> Bool {
  news.get(address) is some(items) and items.has(item)
}

const answer = Item { concern: :challenged, pupil: none }

// Everyone who challenged also hears that it's answered.
pub fn of_ruling(db: State, changed: [Shift], ruled: Stretch) -> News {
  claim every address: Text {
    every item: Item {
      hears(result, address, item)
        == (is_due(changed, address, item)
          or (item == answer and has_challenged(db, ruled, address)))
    }
  }

  answered = db.challenges.all().under((ruled.id, ruled.rulings_made - 1)).keys()
  prove every key in answered { key.0 == ruled.id and key.1 == ruled.rulings_made - 1 }
  prove every key in answered { db.challenges.row(key) is not none }
  prove every key: ChallengeKey {
    if key.0 == ruled.id
        and key.1 == ruled.rulings_made - 1
        and db.challenges.row(key) is not none {
      answered.has(key)
    }
  }

  var found = of_children(changed)
  tell(edit found, answered.filter_map(key => db.addresses.get(key.2)), answer)
  found
}

// A pupil whose notice has been given afresh, since `parents` aren't the addresses that it went to.
pub data Readdressed { id: Text, parents: List<Text> }

// After an office change, a new route is only worth a letter if the old one can't be walked.
pub fn of_change(shifted: [Shift], readdressed: Readdressed?) -> News {
  claim every address: Text {
    every item: Item {
      hears(result, address, item)
        == (is_due(shifted.filter(it => it.changes_ride() or it.is_cut_off), address, item)
          or (readdressed is some(child)
            and child.parents.has(address)
            and item == Item { concern: :fresh_notice, pupil: child.id }))
    }
  }

  var found = of_children(shifted.filter(it => it.changes_ride() or it.is_cut_off))
  if readdressed is some(Readdressed { id, parents }) {
    tell(edit found, parents, Item { concern: :fresh_notice, pupil: id })
  }

  found
}

// Both parents hear of each child's news.
fn of_children(changed: [Shift]) -> News {
  claim every address: Text {
    every item: Item {
      hears(result, address, item) == is_due(changed, address, item)
    }
  }

  var found: News = Map()
  for shift in changed { tell(edit found, shift.pupil.parents, item_for(shift)) }
  found
}

fn item_for(shift: Shift) -> Item {
  concern: Concern = if shift.stops() {
    :ride_lost
  } else if shift.starts() {
    :ride_gained
  } else {
    :new_route
  }

  Item { concern, pupil: shift.id }
}

fn tell(edit news: News, addresses: [Text], item: Item) {
  claim every address: Text {
    every it: Item {
      hears(news, address, it)
        == (hears(old news, address, it) or (it == item and addresses.has(address)))
    }
  }

  for address in addresses { _ = news.get_or_insert(address, Set()).add(item) }
}

spec fn is_due(changed: [Shift], address: Str, item: Item) -> Bool {
  changed.any(it => it.pupil.parents.has(address) and item_for(it) == item)
}

spec fn has_challenged(db: State, ruled: Stretch, address: Str) -> Bool {
  any key: ChallengeKey {
    key.0 == ruled.id
      and key.1 == ruled.rulings_made - 1
      and db.challenges.row(key) is not none
      and db.addresses.row(key.2) == address
  }
}

// What the news comes to, in terms of the district before and after.
pub proof fn news_is_true(before: State, after: State, changed: [Shift], address: Text, id: Text) {
  spec is_parent = registered(after, id) is some(child) and child.parents.has(address)
  spec rides = (qualifies(before, id), qualifies(after, id))
  spec new_route = is_due(changed, address, Item { concern: :new_route, pupil: id })

  require is_whole_list(before, after, changed)

  claim is_due(changed, address, Item { concern: :ride_lost, pupil: id })
    == (is_parent and rides == (true, false))
  claim is_due(changed, address, Item { concern: :ride_gained, pupil: id })
    == (is_parent and rides == (false, true))
  claim if is_parent and rides == (false, false) and must_be_listed(before, after, id) { new_route }
  claim if new_route { is_parent and rides == (false, false) }

  // The harm: someone hears anything of a child who isn't theirs.
  claim every concern: Concern {
    if is_due(changed, address, Item { concern, pupil: id }) { is_parent }
  }
}
