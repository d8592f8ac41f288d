import ./bench { Bench }

test "a candidate leads once a majority has voted, and appends an entry of its own term" {
  var bench = Bench(5)
  bench.elect(0, [0, 1])
  expect bench.nodes[0].role is :candidate(_)
  bench.settle([0, 1, 2])
  expect bench.events.has((0, :elected(1)))
  expect bench.nodes[0].replica.log == [Entry { term: 1, change: :no_op }]
}

test "of two candidates in one term, only one wins" {
  var bench = Bench(3)
  bench.give(0, :election_timeout)
  bench.give(1, :election_timeout)
  bench.settle([0, 1, 2])
  expect bench.events.filter(((_, event)) => event is :elected(_)) == [(0, :elected(1))]
}

test "a node doesn't vote for a candidate whose log is behind, but does yield to its term" {
  var bench = Bench(3)
  bench.elect(0, [0, 1])
  bench.elect(1, [0, 1])
  expect bench.nodes[1].role is :candidate(_)
  expect bench.nodes[0].voted_for is none and bench.events.has((0, :deposed(1)))
}

test "a registration is acknowledged once a majority holds it" {
  var bench = Bench.running(5)
  bench.register(0, "new")
  bench.settle([0, 1])
  expect bench.acknowledged() == ["old"]
  bench.settle([0, 1, 2])
  expect bench.acknowledged() == ["old", "new"]
  expect bench.nodes[each(0, 1, 2)].replica.address_of("api") == "new"
}

test "a cluster of one needs nobody else" { expect Bench.running(1).acknowledged() == ["old"] }

test "a follower refuses a registration" {
  var bench = Bench.running(3)
  bench.register(1, "new")
  expect bench.events.last() is some((1, :refused(_)))
  expect bench.nodes[1].replica.log.size == 2
}

test "a deposed leader's uncommitted entry is replaced, and never acknowledged" {
  var bench = Bench.running(3)
  bench.register(0, "lost")
  bench.elect(1, [1, 2])
  bench.register(1, "new")
  bench.settle([0, 1, 2])
  expect bench.acknowledged() == ["old", "new"]
  expect bench.nodes[0].replica.log == bench.nodes[1].replica.log
}

test "a heartbeat catches up a follower that missed entries" {
  var bench = Bench.running(3)
  bench.register(0, "new")
  bench.settle([0, 1])
  bench.in_flight.clear()
  bench.give(0, :heartbeat)
  bench.settle([0, 1, 2])
  expect bench.nodes[2].replica.address_of("api") == "new"
}

test "a majority's copies of an older term's entry don't commit it" {
  var bench = Bench.running(3)
  bench.register(0, "new")
  bench.give(0, :flush)
  bench.deliver(message => message.body is :append(_))
  bench.elect(1, [1, 2])
  for from in [1, 2] {
    bench.give(1, :receive(Message { from, to: 1, term: 2, body: :appended(3) }))
  }

  expect bench.nodes[1].replica.committed == 2
}

test "a leader commits as far as a majority holds, even if the last reply goes further" {
  var bench = Bench.running(5)
  bench.register(0, "second")
  bench.settle([0, 1])
  bench.register(0, "third")
  bench.give(0, :receive(Message { from: 2, to: 0, term: 1, body: :appended(4) }))
  expect bench.nodes[0].replica.committed == 3
}
