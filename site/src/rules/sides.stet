import json { Json }

pub table Side | label: Str {
  director     | "Director"
  team         | "Team"
}

pub Side is Json

pub fn Side.other(self) -> Side {
  if self == :director { :team } else { :director }
}

// One of something for each of the two calendars.
pub data Both<T> { director: T, team: T }
pub Both<T: Json> is Json

pub fn Both.of(self, side: Side) -> edit T {
  if side == :director { @director } else { @team }
}

pub fn Both.map<T, U>(self, change: fn(T) -> U) -> Both<U> {
  Both { director: change(@director), team: change(@team) }
}
