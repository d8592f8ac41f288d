import random
import ./drawn { Faults, random_commands, random_nodes, random_steady_network, refused_service }
import ./script
import ./simulation { Command, Simulation }

fn run(commands: Str, size: Size = 5, seed: Int = 1) -> Simulation {
  var cluster = Simulation(size, seed)
  for command in script.parse(
    "nodes {size}\ncampaign n1\nwait 30ms\n{commands}wait 40ms"
  ).commands {
    cluster.run(command)
  }

  cluster
}

fn sent(cluster: Simulation) -> Int {
  cluster.traffic.by_check.values().sum() + cluster.traffic.for_followers
}

fn saved(cluster: Simulation) -> Int {
  tally(cluster.history, cluster.traffic).values().sum(Tally.saved)
}

fn answered(cluster: Simulation) -> Int {
  tally(cluster.history, cluster.traffic).values().sum(Tally.lookups)
}

// A lookup at a node, and the time until the next one.
data Arrival { node: NodeId, gap: Size }

fn random_arrivals(edit rng: random.Rng, count: Size, nodes: Size, gaps: Size) -> List<Arrival> {
  List.filled_by(count, _ => Arrival { node: rng.below(nodes), gap: rng.below(gaps) })
}

// Runs the lookups together, as they arrive, and then so far apart that none can share a check.
// Expects the saving to be just the difference, and returns the first run.
fn expect_exact_saving(
  settings: Str,
  arrivals: [Arrival],
  size: Size = 5,
  seed: Int = 1,
  wide_gap: Size = 40,
  last_wait: Size = 100,
) -> ignorable Simulation {
  var together = copy settings, apart = copy settings
  for arrival in arrivals {
    lookup = "lookup api at {node_name(arrival.node)}\n"
    together.add("{lookup}wait {arrival.gap}ms\n")
    apart.add("{lookup}wait {wide_gap}ms\n")
  }

  batched = run("{together}wait {last_wait}ms\n", size, seed)
  unbatched = run(apart, size, seed)
  expect answered(batched) == arrivals.size and answered(unbatched) == arrivals.size
  expect saved(unbatched) == 0 and sent(batched) + saved(batched) == sent(unbatched)
  batched
}

type OneOfFive = Int where 0 <= it <= 4

test "the saving is what the same lookups really cost when they come one by one" (
  lookups: List<(OneOfFive, Bool)>,
) {
  arrivals = lookups.map(((node, has_gap)) => Arrival { node, gap: if has_gap { 3 } else { 0 } })
  expect_exact_saving("", arrivals, wide_gap: 30)
}

// Nothing has to be sent again on these networks, so each check costs the same, whenever it runs.
test "the saving is also exact with other sizes and delays, a partition or duplicates" (seed: Int) {
  var rng = random.new(seed)
  (size, longest, count) = (rng.between(1, 7), rng.between(1, 8), rng.between(2, 20))
  reachable = rng.between(size / 2 + 1, size)
  var settings = "partition {node_names(List.filled_by(reachable, id => id))}\n"
  if rng.chance(0.5) {
    settings.add("delay 1ms to {longest}ms\n")
  } else {
    settings.add("delay {longest}ms\nduplicate 100%\n")
  }

  expect_exact_saving(settings, random_arrivals(edit rng, count, reachable, gaps: 4), size, seed)
}

test "a check costs two messages for each other listed node, and the saving is still exact" (
  seed: Int,
) {
  var rng = random.new(seed)
  (size, count) = (rng.between(1, 7), rng.between(2, 20))
  listed = random_nodes(edit rng, size)
  settings = "probe {node_names(listed)}\ndelay 1ms to {rng.between(1, 8)}ms\n"
  arrivals = random_arrivals(edit rng, count, size, gaps: 4)
  batched = expect_exact_saving(settings, arrivals, size, seed)

  others = listed.count(id => id != 0)
  probed = if 2 * (others + 1) > size { others } else { size - 1 }
  expect tally(batched.history, batched.traffic).all((_, check) => check.messages == 2 * probed)
}

test "with the timeouts that README.md advises, a slow network wastes no message" (seed: Int) {
  var rng = random.new(seed)
  (size, delay, count) = (rng.between(1, 7), rng.between(1, 200), rng.between(2, 8))
  settings = random_steady_network(edit rng, delay)
  arrivals = random_arrivals(edit rng, count, size, gaps: 2 * delay)
  batched =
    expect_exact_saving(settings, arrivals, size, seed, wide_gap: 5 * delay, last_wait: 40 * delay)

  needed = arrivals.sum(arrival => 2 * (size - 1) + if arrival.node == 0 { 0 } else { 2 })
  expect sent(batched) + saved(batched) == needed
  expect batched.history.count(record => record.what is :event(_, :campaigned(_))) == 1
}

// Asks for a burst of lookups in the middle of drawn faults. Any others are refused.
fn burst_amid_faults(seed: Int, count: Size, faults: Faults) -> Simulation {
  var rng = random.new(seed)
  size = rng.between(2, 6)
  before = random_commands(edit rng, size, faults, 60).filter(asks_nothing)
  burst = Command.look_up("api", rng.below(size), count)
  after = random_commands(edit rng, size, faults, 20).filter(asks_nothing)

  var cluster = Simulation(size, seed)
  for command in before + [burst] + after { cluster.run(command) }
  for id in 0..size { cluster.run(:resume(id)) }
  for command in [Command.set(:network(:heal)), :wait(1000)] { cluster.run(command) }
  cluster
}

fn asks_nothing(command: Command) -> Bool {
  if command is :look_up(service, _, _) { service == refused_service } else { true }
}

// With the same seed, a lone lookup meets just the faults that the burst met. So its messages are
// what each of the burst's lookups would really have cost.
test "through any faults, a burst's saving is never overstated" (seed: Int) {
  faults = each(Faults {}, Faults { outages: 0.05 }, Faults { outages: 0.05, probe_lists: 0.1 })
  (burst, alone) = (burst_amid_faults(seed, 10, faults), burst_amid_faults(seed, 1, faults))
  really_saved = 10 * sent(alone) - sent(burst)
  expect saved(alone) == 0 and saved(burst) <= really_saved

  // It leaves out only the checks that answered nothing, and any requests and grants beyond a pair.
  checks = tally(alone.history, alone.traffic).values()
  idle = checks.filter(check => check.answers.is_empty()).sum(check => check.messages)
  borrowed = checks.count(check => check.answers.any((node, _) => node != check.leader))
  wasted = idle + alone.traffic.for_followers - 2 * borrowed
  expect saved(burst) == really_saved - 9 * wasted
}

test "probes that a slow network has repeated count as saved, as they would be for each lookup" {
  (burst, alone) =
    (run("delay 60ms\nlookup api times 10\nwait 1s\n"), run("delay 60ms\nlookup api\nwait 1s\n"))
  expect sent(alone) > 8 and sent(burst) + saved(burst) == 10 * sent(alone)
}

test "messages that a partition prevents don't count as saved" {
  cluster = run("partition n4 n5\nlookup api times 10\n")
  expect sent(cluster) == 6 and saved(cluster) == 54
}

test "a check that answers nothing saves nothing" {
  expect saved(run("partition n1\nlookup api times 10\n")) == 0
}

// The next two are README.md's examples of how far the estimate can be out.
test "the estimate is low if a slow network has a follower ask twice" {
  (burst, alone) = (
    run("delay 30ms\nlookup api at n2 times 10\nwait 1s\n", size: 3),
    run("delay 30ms\nlookup api at n2\nwait 1s\n", size: 3),
  )
  expect saved(burst) == 54 and 10 * sent(alone) - sent(burst) == 72
}

test "the estimate is high if a shared check meets a fault that earlier ones would have missed" {
  fault = "wait 11ms\npartition n1\nwait 100ms\nheal\nwait 1s\n"
  burst = run("lookup api\nwait 1ms\nlookup api times 10\n{fault}", size: 3)
  first = run("lookup api\nwait 1ms\n{fault}", size: 3)
  later = run("wait 1ms\nlookup api\n{fault}", size: 3)
  expect saved(burst) == 72 and sent(first) + 10 * sent(later) - sent(burst) == 32
}
