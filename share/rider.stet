// Who can sit in a game.

pub const min_riders = 2
pub const max_riders = 6

// There are enough of these to fill every seat but the host's.
pub table Robot | label: Str {
  stapler       | "Stapler"
  pager         | "Pager"
  toner         | "Toner"
  fax           | "Fax"
  rolodex       | "Rolodex"
}

// A person goes by their account's id.
pub type Rider = person(Text) | robot(Robot)

// Whose a rider's secrets are. No account has the id that the robots share.
pub fn Rider.owner(self) -> Text {
  match self {
    :person(id) => id
    :robot(_) => "robot"
  }
}
