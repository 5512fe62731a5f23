// Words the package's answers, and checks them in a program that has no `expect`.

import rangemode { Ranking, Standings }

pub data Wrong { found: Text, expected: Text }

pub Wrong is Shown {
  fn text(self) -> Text { "found {@found}, but expected {@expected}" }
}

pub fn check(found: Str, expected: Str) {
  if found != expected { fail Wrong { found, expected } }
}

// For example, "net 3, disk 2 of 6", or "none of 6".
pub fn summary<T: Shown>(standings: Standings<T>) -> Text {
  leaders = standings.leaders.map(leader => "{leader.value} {leader.count}")
  "{if leaders.is_empty() { "none" } else { leaders.join(", ") }} of {standings.total}"
}

pub fn table_of<T: Key + Copy + Owned>(ranking: Ranking<T>) -> Text {
  "blocks of {ranking.block_size()} in {ranking.table_bytes()} bytes"
}
