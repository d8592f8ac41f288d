import ./bench { Bench }

test "a candidate leads once a majority has voted, and appends an entry of its own term" {
  var bench = Bench(5)
  bench.elect(0, [0, 1])
  expect bench.nodes[0].role is :candidate(_)
  bench.settle([0, 1, 2])
  expect bench.events.has((0, :elected(1)))
  expect bench.nodes[0].replica.log == [Entry { term: 1, change: :no_op }]
}

test "of two candidates in one term, only one wins" {
  var bench = Bench(3)
  bench.give(0, :election_timeout)
  bench.give(1, :election_timeout)
  bench.settle([0, 1, 2])
  expect bench.events.filter(((_, event)) => event is :elected(_)) == [(0, :elected(1))]
}

test "a node doesn't vote for a candidate whose log is behind, but does yield to its term" {
  var bench = Bench(3)
  bench.elect(0, [0, 1])
  bench.elect(1, [0, 1])
  expect bench.nodes[1].role is :candidate(_)
  expect bench.nodes[0].voted_for is none and bench.events.has((0, :deposed(1)))
}
