// The quantities that the server and the page both use. A form shows the message that follows each
// `where`.

pub const map_width = 1000
pub const map_height = 700

pub type Across = Int where 0 <= it <= map_width, "Enter a number from 0 to 1000."
pub type Down = Int where 0 <= it <= map_height, "Enter a number from 0 to 700."

pub type Name = Text
  where not it.is_blank() and it.char_count() <= 100, "Enter a name of up to 100 characters."

pub const youngest_age = 3
pub const oldest_age = 21

pub type Age = Int where youngest_age <= it <= oldest_age, "Enter an age from 3 to 21."
pub type Meters = Int where 1 <= it <= 50_000, "Enter a whole number of meters, from 1 to 50,000."
pub type NoticeDays = Int where 7 <= it <= 90, "Enter a number of days from 7 to 90."

// Who may walk a stretch of road.
pub type Walkers = any_age | from_age(Age) | nobody

pub fn Walkers.include(self, age: Age) -> Bool {
  match self {
    :any_age => true
    :from_age(youngest) => age >= youngest
    :nobody => false
  }
}

// Whether this lets any age walk that `other` doesn't.
pub fn Walkers.is_looser_than(self, other: Walkers) -> Bool {
  claim result == (any age: Age { @include(age) and not other.include(age) })

  match self {
    :any_age => not other.include(youngest_age)
    :from_age(youngest) => not other.include(youngest)
    :nobody => false
  }
}

pub fn Walkers.as_ruling(self) -> Text {
  match self {
    :any_age => "Safe at any age"
    :from_age(age) => "Unsafe under age {age}"
    :nobody => "Unsafe at every age"
  }
}

// The age that a ruling names may walk, and anyone younger may not.
claim every youngest: Age {
  every age: Age {
    Walkers.from_age(youngest).include(age) == not (age < youngest)
  }
}

claim every age: Age {
  Walkers.any_age.include(age) and not Walkers.nobody.include(age)
}

pub type Reason = Text
  where not it.is_blank() and it.char_count() <= 2_000, "Give a reason, in up to 2,000 characters."
