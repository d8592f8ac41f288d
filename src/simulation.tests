import ./audit { audit }
import ./drawn { Faults, random_nodes, random_probe, random_script, random_steady_network }
import ./script
import ./entries { Entry }

fn Simulation.events(self) -> List<(NodeId, Event)> {
  @history.filter_map(record => if record.what is :event(id, event) { (id, event) } else { none })
}

// Plays a drawn script, and then puts back the default timeouts if it may have changed them.
fn after_faults(seed: Int, faults: Faults) -> Simulation {
  script = random_script(seed, faults, steps: 150)
  var simulation = Simulation(script.cluster_size, seed)
  for command in script.commands { simulation.run(command) }
  if faults.timeouts > 0.0 {
    simulation.run(:set(:heartbeat(50)))
    simulation.run(:set(:election(TimeRange { shortest: 150, longest: 300 })))
  }

  simulation
}

test "the rules hold through faults, and every lookup is answered once they end" (seed: Int) {
  var simulation = after_faults(seed, Faults {})
  simulation.recover_and_audit()
}

test "the rules hold whatever the timeouts are, and sound ones bring the answers" (seed: Int) {
  var simulation = after_faults(seed, Faults { timeouts: 0.1 })
  simulation.recover_and_audit()
}

test "the rules hold whichever nodes crash, and restarts bring the answers" (seed: Int) {
  var simulation = after_faults(seed, Faults { outages: each(0.03, 0.1, 0.3), timeouts: 0.02 })
  simulation.recover_and_audit()
}

// The last list stays in place, however short it is.
test "the rules hold whichever nodes are listed, and the end of the faults brings the answers" (
  seed: Int,
) {
  var simulation = after_faults(seed, Faults { outages: 0.05, probe_lists: 0.1 })
  simulation.recover_and_audit()
}

// The check begins amid heavy losses and under any list, so it may have any confirmations so far.
test "with a list that's too short, any majority that's up brings the answer" (seed: Int) {
  var rng = random.new(seed)
  cluster_size = rng.between(4, 7)
  var simulation = Simulation(cluster_size, seed)
  no_elections = Command.set(:election(TimeRange { shortest: 100_000, longest: 100_000 }))
  for command in [no_elections, :campaign(0), :wait(30)] { simulation.run(command) }
  for _ in 0..(cluster_size - 1) / 2 { simulation.run(:crash(rng.between(1, cluster_size - 1))) }

  var short_list = random_nodes(edit rng, cluster_size)
  short_list.truncate(cluster_size / 2 - Int(not short_list.has(0)))
  for command in [
    random_probe(edit rng, cluster_size),
    :set(:network(:loss(rng.below(60)))),
    :look_up("api", 0, 1),
    :wait(rng.below(100)),
    :set(:probe_list(:only(short_list))),
    :set(:network(:loss(0))),
    :wait(200),
  ] {
    simulation.run(command)
  }

  expect audit(simulation.history, cluster_size).unanswered == 0
}

// Followers restart while their requests and grants are on the way, under a leader that stays.
test "a lookup after a restart gets a check, whatever is left from before it" (seed: Int) {
  var rng = random.new(seed)
  var simulation = Simulation(3, seed)
  delay = TimeRange { shortest: 1, longest: rng.between(1, 60) }
  for command in [
    Command.campaign(0),
    :wait(30),
    :set(:network(:delay(delay))),
    :set(:network(:duplication(30))),
  ] {
    simulation.run(command)
  }

  for step in 0..30 {
    id = rng.between(1, 2)
    if rng.chance(0.5) { simulation.run(:restart(id)) }
    simulation.run(:register(Registration { service: "api", address: "address{step}" }, 0))
    simulation.run(:look_up("api", id, rng.between(1, 3)))
    simulation.run(:wait(rng.below(4 * delay.longest + 50)))
  }

  simulation.recover_and_audit()
  expect simulation.events().count(((_, event)) => event is :elected(_)) == 1
}

// Ends the faults, and expects that the rules held throughout and that all the work gets done.
fn Simulation.recover_and_audit(edit self) {
  cluster_size = @hosts.size
  for id in 0..cluster_size {
    @run(:resume(id))
    if @hosts[id].is_down { @run(:restart(id)) }
  }

  for condition in [Condition.heal, :loss(0), :delay(TimeRange { shortest: 1, longest: 5 })] {
    @run(:set(:network(condition)))
  }

  @run(:wait(2000))
  findings = audit(@history, cluster_size)
  expect findings.unanswered == 0

  // A leader that's still in office has acknowledged all that it took in its term.
  (events, term) = (@events(), @hosts[@default_node()].node.term)
  for (id, event) in events {
    if event is :accepted(position, registration) and position.term == term {
      expect events.has((id, :acknowledged(position, registration)))
    }
  }

  log = @hosts[0].node.replica.log
  for host in @hosts {
    expect host.node.replica.log == log and host.node.replica.applied == log.size
  }

  for (position, registration) in findings.shown {
    expect log[position.index - 1] == Entry { term: position.term, change: :register(registration) }
  }
}

test "a quiet cluster elects one leader, and keeps it" {
  var simulation = Simulation(5, seed: each(0..5))
  simulation.run(:wait(3000))
  expect simulation.events().count(((_, event)) => event is :elected(_)) == 1
}

test "a client goes to the first node if there's no leader, and else to the latest leader" {
  var simulation = Simulation(3, seed: 1)
  expect simulation.latest_leader() is none and simulation.default_node() == 0
  for command in [
    Command.campaign(2),
    :wait(30),
    :set(:network(:partition([[2]]))),
    :campaign(1),
    :wait(30),
  ] {
    simulation.run(command)
  }

  expect simulation.hosts[2].node.role is :leader(_) and simulation.default_node() == 1
}

test "a client goes to the latest leader that's up, or else the first node that's up, or else n1" {
  var simulation = Simulation(5, seed: 1)
  for command in [
    Command.campaign(3),
    :wait(30),
    :set(:network(:partition([[3]]))),
    :campaign(2),
    :wait(30),
  ] {
    simulation.run(command)
  }

  for (command, next) in [
    (Command.crash(0), 2),
    (:crash(2), 3),
    (:restart(3), 1),
    (:crash(1), 3),
    (:crash(3), 4),
    (:crash(4), 0),
  ] {
    simulation.run(command)
    expect simulation.default_node() == next
  }
}

test "a node that's down does nothing, and `crash` and `campaign` don't even draw a timeout" {
  var simulation = Simulation(1, seed: 1)
  for command in [Command.campaign(0), :wait(30), :crash(0)] { simulation.run(command) }
  before = copy simulation
  for command in [Command.crash(0), :campaign(0), :wait(1000)] { simulation.run(command) }
  expect simulation.history == before.history and simulation.hosts == before.hosts
}

// A leader that's been cut off still thinks that it leads, so there may be several.
test "`campaign` on any leader, at any point, leaves the rest of a run as it was" (seed: Int) {
  script = random_script(seed, Faults { outages: 0.1, probe_lists: 0.05 })
  var plain = Simulation(script.cluster_size, seed), prodded = Simulation(script.cluster_size, seed)
  for command in script.commands + [Command.wait(1000)] {
    for id in 0..script.cluster_size {
      if prodded.hosts[id].node.role is :leader(_) { prodded.run(:campaign(id)) }
    }

    plain.run(command)
    prodded.run(command)
  }

  expect prodded.history == plain.history and prodded.traffic == plain.traffic
}

test "a burst of lookups costs as many messages as one does" {
  var simulation = Simulation(5, seed: 1)
  for command in [Command.campaign(0), :wait(30), :look_up("api", 1, each(1, 100)), :wait(200)] {
    simulation.run(command)
  }

  expect simulation.traffic.by_check.values() == [8] and simulation.traffic.for_followers == 2
}

// Requests are repeated, doubled and reordered here, but no grant is lost, and the leader stays.
test "however slow the network is, each check answers a lookup" (seed: Int) {
  var rng = random.new(seed)
  cluster_size = rng.between(2, 6)
  var simulation = Simulation(cluster_size, seed)
  longest = rng.between(1, 90)
  delay = TimeRange { shortest: rng.between(1, longest), longest }
  for command in [
    Command.campaign(0),
    :wait(30),
    :set(:network(:delay(delay))),
    :set(:network(:duplication(30))),
  ] {
    simulation.run(command)
  }

  // Each burst is answered before the next, so no grant is overtaken by a later one.
  bursts = rng.between(1, 8)
  for _ in 0..bursts {
    simulation.run(:look_up("api", rng.below(cluster_size), rng.between(1, 3)))
    simulation.run(:wait(4 * longest + rng.between(1, 50)))
  }

  simulation.run(:wait(1000))
  expect audit(simulation.history, cluster_size).unanswered == 0
  expect simulation.events().count(((_, event)) => event is :check_started(_, _, _)) == bursts
}

test "on a steady network, a lookup takes at most twelve delays, or four at the leader" (
  seed: Int,
) {
  var rng = random.new(seed)
  (size, delay, count) = (rng.between(2, 7), rng.between(1, 100), rng.between(2, 40))
  var text = "nodes {size}\ncampaign n1\nwait 30ms\n{random_steady_network(edit rng, delay)}"
  for step in 0..count {
    if rng.chance(0.3) { text.add("register api address{step}\n") }
    text.add("lookup api at n{rng.between(1, size)}\nwait {rng.below(2 * delay)}ms\n")
  }

  var simulation = Simulation(size, seed)
  for command in script.parse(text).commands { simulation.run(command) }
  simulation.run(:wait(12 * delay + 40))
  expect simulation.events().count(((_, event)) => event is :answered(_)) == count
  var asked_at = Map<(NodeId, Int), Int>()
  for record in simulation.history {
    match record.what {
      :event(id, :asked(lookup)) => asked_at[(id, lookup.ticket)] = record.at
      :event(id, :answered(answer)) => {
        delays = if id == 0 { 4 } else { 12 }
        expect record.at - asked_at[(id, answer.lookup.ticket)] <= delays * delay
      }
      else => {}
    }
  }
}

test "every node's timeout is drawn anew from the range, with both of its ends" {
  var simulation = Simulation(40, seed: 1)
  for command in [
    Command.set(:network(:loss(100))),
    :wait(100),
    :set(:election(TimeRange { shortest: 400, longest: 402 })),
    :wait(500),
  ] {
    simulation.run(command)
  }

  times = simulation.history
    .filter(record => record.what is :event(_, :campaigned(_)))
    .map(record => record.at)
  expect times.size == 40 and Set.of(times).keys() == [500, 501, 502]
}
