// The words for things that several screens show.
import ../../src/roles { Role }

pub table role(held: Role) -> Str {
  :parent    => "Parent"
  :committee => "Committee member"
  :officer   => "Transportation officer"
  :admin     => "Admin"
}
