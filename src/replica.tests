import ./entries { Registration, Term }

fn api_at(term: Term, address: Str) -> Entry {
  Entry { term, change: :register(Registration { service: "api", address }) }
}

fn replica_of(log: [Entry]) -> Replica {
  var replica = Replica()
  for entry in log { replica.append(entry) }
  replica
}

test "a registration shows once it's applied, and a later one replaces it" {
  var replica = replica_of([api_at(1, "old"), api_at(1, "new")])
  replica.commit_through(2)
  expect replica.address_of("api") is none
  _ = replica.apply_next()
  expect replica.address_of("api") == "old"
  _ = replica.apply_next()
  expect replica.address_of("api") == "new" and replica.address_of("db") is none
}

test "a late message neither shortens the log nor lowers the commit position" {
  var replica = replica_of([api_at(1, "a"), api_at(1, "b")])
  replica.commit_through(2)
  replica.merge(0, [api_at(1, "a")])
  replica.commit_through(1)
  expect replica.log.size == 2 and replica.committed == 2
}

test "a conflict drops the entry and all that follow it" {
  var replica = replica_of([api_at(1, "a"), api_at(1, "b"), api_at(1, "c")])
  replica.merge(0, [api_at(1, "a"), api_at(2, "x")])
  expect replica.log == [api_at(1, "a"), api_at(2, "x")]
  expect replica.last() == Position { term: 2, index: 2 }
  expect replica.holds(Position { term: 0, index: 0 })
  expect not replica.holds(Position { term: 1, index: each(2, 3) })
}
