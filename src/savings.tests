import ./simulation { Simulation }

fn run(commands: Str) -> Simulation {
  var cluster = Simulation(5, seed: 1)
  for command in script.parse("nodes 5\ncampaign n1\nwait 30ms\n{commands}wait 40ms").commands {
    cluster.run(command)
  }

  cluster
}

fn sent(cluster: Simulation) -> Int {
  cluster.traffic.by_check.values().sum() + cluster.traffic.for_followers
}

fn saved(cluster: Simulation) -> Int {
  tally(cluster.history, cluster.traffic).values().sum(Tally.saved)
}

type NodeNumber = Int where 1 <= it <= 5

test "the saving is what the same lookups really cost when they come one by one" (
  lookups: List<(NodeNumber, Bool)>,
) {
  var together = "", apart = ""
  for (number, has_gap) in lookups {
    together.add("lookup api at n{number}\nwait {if has_gap { 3 } else { 0 }}ms\n")
    apart.add("lookup api at n{number}\nwait 30ms\n")
  }

  (batched, unbatched) = (run(together + "wait 100ms\n"), run(apart))
  expect saved(unbatched) == 0
  expect sent(batched) + saved(batched) == sent(unbatched)
}

test "messages that a partition prevents don't count as saved" {
  cluster = run("partition n4 n5\nlookup api times 10\n")
  expect sent(cluster) == 6 and saved(cluster) == 54
}

test "a check that answers nothing saves nothing" {
  expect saved(run("partition n1\nlookup api times 10\n")) == 0
}
