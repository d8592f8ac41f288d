// The entries of the replicated log. They're numbered from 1, so a log's size is also the index of
// its last entry, and index 0 stands for the empty log.

pub type Term = Size

pub data Registration { service: Text, address: Text }

// A new leader appends a `no_op`, so that it has an entry of its own term to commit.
pub type Change = no_op | register(Registration)

pub data Entry { term: Term, change: Change }

// Names one entry. Two logs that share a position are the same up to there.
pub data Position { term: Term, index: Size }

pub fn position_at(log: [Entry], index: Size) -> Position {
  require index <= log.size
  claim result.index == index and result.term == term_at(log, index)

  Position { term: if index == 0 { 0 } else { log[index - 1].term }, index }
}

// Compares the ends of two logs, as a voter does.
pub fn Position.is_behind(self, other: Position) -> Bool {
  @term < other.term or (@term == other.term and @index < other.index)
}

pub spec fn term_at(log: [Entry], index: Int) -> Int {
  if 1 <= index <= log.size { log[index - 1].term } else { 0 }
}

// The address in a service's last registration.
pub spec fn latest_address(log: [Entry], service: Text) -> Text? {
  last = try log.last()
  if last.change is :register(registration) and registration.service == service {
    return registration.address
  }

  latest_address(log[..log.size - 1], service)
}

test "a later term beats a longer log, and equal logs tie" {
  (long, recent) = (Position { term: 1, index: 9 }, Position { term: 2, index: 3 })
  expect long.is_behind(recent) and not recent.is_behind(long)
  expect recent.is_behind(Position { term: 2, index: 4 })
  expect not recent.is_behind(recent)
}
