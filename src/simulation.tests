import ./audit { audit }
import ./entries { Entry }
import ./network { Delay }

fn Simulation.events(self) -> List<(NodeId, Event)> {
  @history.filter_map(record => if record.what is :event(id, event) { (id, event) } else { none })
}

fn random_command(edit rng: random.Rng, cluster_size: Size, step: Int) -> Command {
  (id, service) = (rng.below(cluster_size), "service{rng.below(2)}")
  at: NodeId? = if rng.chance(0.7) { id } else { none }
  match rng.below(40) {
    0..=7 => :register(Registration { service, address: "address{step}" }, at)
    8..=18 => :look_up(service, at, rng.between(1, 3))
    19 => :campaign(id)
    20 => :pause(id)
    21..=22 => :resume(id)
    23..=24 => :set(:partition([[id, (id + rng.below(2)) % cluster_size]]))
    25 => :set(:heal)
    26 => :set(:delay(Delay { shortest: 1, longest: rng.between(1, 80) }))
    27 => :set(:loss(rng.below(30)))
    28 => :set(:duplication(rng.below(50)))
    29 => :wait(rng.below(400))
    else => :wait(rng.below(25))
  }
}

test "the rules hold through faults, and every lookup is answered once they end" (seed: Int) {
  var rng = random.new(seed)
  cluster_size = rng.between(1, 6)
  var simulation = Simulation(cluster_size, seed)
  for step in 0..150 { simulation.run(random_command(edit rng, cluster_size, step)) }

  for id in 0..cluster_size { simulation.run(:resume(id)) }
  for condition in [Condition.heal, :loss(0), :delay(Delay { shortest: 1, longest: 5 })] {
    simulation.run(:set(condition))
  }

  simulation.run(:wait(2000))
  findings = audit(simulation.events(), cluster_size)
  expect findings.unanswered == 0

  log = simulation.hosts[0].node.replica.log
  for host in simulation.hosts {
    expect host.node.replica.log == log and host.node.replica.applied == log.size
  }

  for (position, registration) in findings.shown {
    expect log[position.index - 1] == Entry { term: position.term, change: :register(registration) }
  }
}

test "a quiet cluster elects one leader, and keeps it" {
  var simulation = Simulation(5, seed: each(0..5))
  simulation.run(:wait(3000))
  expect simulation.events().count(((_, event)) => event is :elected(_)) == 1
}

test "a client goes to the first node if there's no leader, and else to the latest leader" {
  var simulation = Simulation(3, seed: 1)
  expect simulation.latest_leader() == 0
  for command in [
    Command.campaign(2),
    :wait(30),
    :set(:partition([[2]])),
    :campaign(1),
    :wait(30),
  ] {
    simulation.run(command)
  }

  expect simulation.hosts[2].node.role is :leader(_) and simulation.latest_leader() == 1
}

test "a burst of lookups costs as many messages as one does" {
  var simulation = Simulation(5, seed: 1)
  for command in [Command.campaign(0), :wait(30), :look_up("api", 1, each(1, 100)), :wait(200)] {
    simulation.run(command)
  }

  expect simulation.traffic.by_check.values() == [8] and simulation.traffic.for_followers == 2
}
