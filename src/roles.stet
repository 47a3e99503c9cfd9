// Each account has one role, which is saved as its rank (`user.role`). A higher role doesn't
// include a lower one, so what each may do is listed here.

pub type Role = parent | committee | officer | admin

// The gap is for roles that are added later, since a saved rank can't change its meaning.
pub table Role.rank(self) -> Int {
  :parent    => 0
  :committee => 1
  :officer   => 2
  :admin     => 5
}

pub table with_rank(rank: Int) -> Role {
  1    => :committee
  2    => :officer
  5    => :admin
  else => :parent
}

claim every role: Role { with_rank(role.rank()) == role }

// Whoever joins by themselves has the rank 0, and a rank that isn't listed gives no power either.
claim with_rank(0) is :parent
claim every rank: Int { with_rank(rank) is :parent or with_rank(rank).rank() == rank }

// To review is to see every pupil and challenge. The records are the roads, the schools, the limits
// and the pupils.
pub type Power = review | keep_records | rule | manage_people

pub table Role.may(self, power: Power) -> Bool {
  :committee | :review or :rule         => true
  :officer   | :review or :keep_records => true
  :admin     | :review or :keep_records or :manage_people => true
  _          | _                        => false
}

// The store's rules and the mutations both ask the table, so only these would notice a slip in it.
claim every role: Role { role.may(:keep_records) == (role is :officer | :admin) }
claim every role: Role { role.may(:manage_people) == (role is :admin) }
claim every role: Role { role.may(:rule) == (role is :committee) }

// Whoever measures the roads doesn't also judge them.
claim every role: Role { not (role.may(:rule) and role.may(:keep_records)) }
claim every power: Power { not Role.parent.may(power) }
