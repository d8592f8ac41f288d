// Draws commands and scripts with every kind of fault. Each registration has an address of its own.
import random
import ./durations { TimeRange }
import ./entries { Registration }
import ./quorum { NodeId }
import ./script { Script }
import ./simulation { Command }

// Every drawn run has partitions, pauses and an unreliable network. These are the other faults,
// each with its chance of coming before a step.
pub data Faults { outages: F64 = 0.0, timeouts: F64 = 0.0, probe_lists: F64 = 0.0 }

// This is only ever looked up at a node that's down.
pub const refused_service = "refused"

// The last faults are left in place, so that some work is never finished.
pub fn random_script(seed: Int, faults: Faults = Faults {}, steps: Size = 120) -> Script {
  var rng = random.new(seed)
  cluster_size = rng.between(1, 6)
  Script { cluster_size, commands: random_commands(edit rng, cluster_size, faults, steps) }
}

pub fn random_commands(
  edit rng: random.Rng,
  cluster_size: Size,
  faults: Faults,
  steps: Size,
) -> List<Command> {
  var commands = List<Command>()
  for step in 0..steps {
    if rng.chance(faults.outages) { commands.extend(random_outage(edit rng, cluster_size)) }
    if rng.chance(faults.timeouts) { commands.push(random_timeout(edit rng)) }
    if rng.chance(faults.probe_lists) { commands.push(random_probe(edit rng, cluster_size)) }
    commands.push(random_command(edit rng, cluster_size, step))
  }

  commands
}

fn random_command(edit rng: random.Rng, cluster_size: Size, step: Int) -> Command {
  (id, service) = (rng.below(cluster_size), "service{rng.below(2)}")
  at: NodeId? = if rng.chance(0.7) { id } else { none }
  match rng.below(40) {
    0..=7 => :register(Registration { service, address: "address{step}" }, at)
    8..=18 => :look_up(service, at, rng.between(1, 3))
    19 => :campaign(id)
    20 => :pause(id)
    21..=22 => :resume(id)
    23..=24 => :set(:network(:partition([[id, (id + rng.below(2)) % cluster_size]])))
    25 => :set(:network(:heal))
    26 => :set(:network(:delay(TimeRange { shortest: 1, longest: rng.between(1, 80) })))
    27 => :set(:network(:loss(rng.below(30))))
    28 => :set(:network(:duplication(rng.below(50))))
    29 => :wait(rng.below(400))
    else => :wait(rng.below(25))
  }
}

// Many of these are far too short or too long for the network, or for each other.
fn random_timeout(edit rng: random.Rng) -> Command {
  scale = [3, 60, 600][rng.below(3)]
  shortest = rng.between(1, scale)
  if rng.chance(0.5) { return :set(:heartbeat(shortest)) }
  :set(:election(TimeRange { shortest, longest: shortest + rng.below(scale) }))
}

// One node goes down, or all do. Most outages are brief, and an election often follows, so that
// work gets done between them.
fn random_outage(edit rng: random.Rng, cluster_size: Size) -> List<Command> {
  id = rng.below(cluster_size)
  if rng.chance(0.3) {
    return [if rng.chance(0.3) { :crash(id) } else { :restart(id) }]
  }

  everyone: List<NodeId> = List.filled_by(cluster_size, node => node)
  victims: List<NodeId> = if rng.chance(0.3) { everyone } else { [id] }
  var commands = victims.map(victim => Command.crash(victim))
  commands.extend([:look_up(refused_service, id, 1), :wait(rng.below(30))])
  for victim in victims { commands.push(:restart(victim)) }
  if rng.chance(0.3) { return commands }
  commands + [Command.campaign(rng.below(cluster_size)), :wait(rng.below(100))]
}

// Any of the nodes but none, so many of these are too short for a majority.
pub fn random_nodes(edit rng: random.Rng, cluster_size: Size) -> List<NodeId> {
  var nodes: List<NodeId> = List.filled_by(cluster_size, node => node)
  rng.shuffle(edit nodes)
  nodes.truncate(rng.between(1, cluster_size))
  nodes.sorted()
}

pub fn random_probe(edit rng: random.Rng, cluster_size: Size) -> Command {
  :set(
    :probe_list(if rng.chance(0.1) { :all } else { :only(random_nodes(edit rng, cluster_size)) })
  )
}

// The lines of a script for a network with no faults, and the timeouts that README.md advises.
pub fn random_steady_network(edit rng: random.Rng, longest_delay: Size) -> Text {
  shortest = if rng.chance(0.5) { longest_delay } else { 1 }
  heartbeat = 6 * longest_delay
  "delay {shortest}ms to {longest_delay}ms\nheartbeat {heartbeat}ms\n"
    + "election {3 * heartbeat}ms to {6 * heartbeat}ms\n"
}
