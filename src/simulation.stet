// Runs a cluster on the simulated network, a millisecond at a time, and records what happens.
import random
import ./durations { Interval, Millis, TimeRange }
import ./entries { Registration, Term }
import ./messages { Message }
import ./network { Condition, Network }
import ./node { Event, Input, Node, Output }
import ./probe_list { ProbeList }
import ./quorum { NodeId }
import ./rules { Step }
import ./safety { is_run, messages_spare_commits, run_goes_on, world_after }
import ./traffic { Traffic }

const default_election_timeouts = TimeRange { shortest: 150, longest: 300 }

// A change to the whole cluster, which lasts until another replaces it.
pub type Setting =
  | network(Condition)
  | heartbeat(Interval)
  | election(TimeRange)
  | probe_list(ProbeList)

// With no node, a client goes to `Simulation.default_node`.
pub type Command =
  | register(Registration, at: NodeId?)
  | look_up(service: Text, at: NodeId?, count: Size)
  | campaign(NodeId)
  | pause(NodeId)  // stops the node from applying entries
  | resume(NodeId)
  | crash(NodeId)
  | restart(NodeId)  // crashes the node first if it's up
  | set(Setting)
  | wait(Millis)

pub data Record { at: Millis, what: Happening }

pub type Happening =
  | event(NodeId, Event)
  | paused(NodeId)
  | resumed(NodeId)
  | crashed(NodeId)
  | restarted(NodeId, Term, log_size: Size)
  | refused_registration(NodeId, Registration)  // by a node that's down
  | refused_lookup(NodeId, service: Text)
  | set(Setting)

type Host { node: Node, election_deadline: Millis, is_paused: Bool = false, is_down: Bool = false }

pub type Simulation {
  hosts: List<Host>,
  network: Network,
  rng: random.Rng,
  now: Millis = 0,
  heartbeat_interval: Interval = 50,
  // the silence after which a node campaigns
  election_timeouts: TimeRange = default_election_timeouts,
  probe_list: ProbeList = :all,
  pub readonly history: List<Record> = [],
  pub readonly traffic: Traffic = Traffic {},
  pub readonly steps: ProofOnly<List<Step>> = proof_only([]),
}
  // Whatever the commands and the seed, the nodes' steps make a run. So the theorems in
  // src/safety.stet are true of every simulation.
  claim is_run(@hosts.size, @steps)
  claim every id, host in @hosts {
    host.node.id == id and identical(host.node, world_after(@hosts.size, @steps).nodes[id])
  }
  claim every message: Message {
    if @network.carries(message) { world_after(@hosts.size, @steps).sent.has(message) }
  }

  // The report is made from the history and the traffic. The first has each of the run's events,
  // in order, and the second counts each message that went from one node to another.
  claim events_in(@history) == events_of(@steps)
  claim @traffic.counts(world_after(@hosts.size, @steps).sent)

spec fn events_in(history: [Record]) -> [Happening] {
  history.map(record => record.what).filter(what => what is :event(_, _))
}

spec fn events_of(steps: [Step]) -> [Happening] {
  steps.flat_map(step => happenings(step.before.id, step.output.events))
}

spec fn happenings(id: NodeId, events: [Event]) -> List<Happening> {
  events.map(event => Happening.event(id, event))
}

spec fn Simulation.sent(self) -> [Message] { world_after(@hosts.size, @steps).sent }

spec fn Simulation.is_up(self, id: Int) -> Bool {
  @hosts.get(id) is some(host) and not host.is_down
}

// A node that's down takes no step, and so does nothing.
spec fn Simulation.may_give(self, id: NodeId, input: Input) -> Bool {
  @is_up(id) and if input is :receive(message) { message.to == id and @sent().has(message) }
}

spec fn Simulation.has_only_asked(self, before: Simulation, id: NodeId, service: Text) -> Bool {
  @history.size == before.history.size + 1
    and @history[before.history.size].what is :event(node, :asked(lookup))
    and node == id
    and lookup.service == service
}

// The commands that are said to do nothing.
spec fn Simulation.ignores(self, command: Command) -> Bool {
  match command {
    :campaign(id) => @hosts.get(id) is some(host) and (host.is_down or rules.leads(host.node))
    :crash(id) => not @is_up(id)
    else => false
  }
}

pub fn Simulation.new(cluster_size: Size, seed: Int) -> Simulation {
  require cluster_size > 0

  var rng = random.stream(seed, 0), hosts = List<Host>()
  for id in 0..cluster_size {
    invariant hosts.size == id
      and every i, host in hosts { identical(host.node, Node(i, cluster_size)) }

    election_deadline = default_election_timeouts.draw(edit rng)
    hosts.push(Host { node: Node(id, cluster_size), election_deadline })
  }

  Simulation { hosts, network: Network(random.stream(seed, 1)), rng }
}

pub fn Simulation.run(edit self, command: Command) {
  // Even drawing a timeout would change the rest of the run.
  claim if (old self).ignores(command) { identical(self, old self) }

  match command {
    :register(registration, at) => @register(at else @default_node(), registration)
    :look_up(service, at, count) => {
      id = at else @default_node()
      for _ in 0..count { @look_up(id, service) }
    }
    :campaign(id) => if not @hosts[id].is_down and @hosts[id].node.role is not :leader(_) {
      @time_out(id)
    }
    :pause(id) => {
      @hosts[id].is_paused = true
      @record(:paused(id))
    }
    :resume(id) => {
      @hosts[id].is_paused = false
      @record(:resumed(id))
    }
    :crash(id) => @crash(id)
    :restart(id) => @restart(id)
    :set(setting) => @set(setting)
    :wait(duration) => for _ in 0..duration { @tick() }
  }
}

fn Simulation.set(edit self, setting: Setting) {
  match setting {
    :network(condition) => @network.set(condition)
    :heartbeat(interval) => @heartbeat_interval = interval
    :election(timeouts) => {
      @election_timeouts = timeouts
      for id in 0..@hosts.size { @restart_election_timer(id) }
    }
    :probe_list(list) => @probe_list = list
  }

  @record(:set(setting))
}

// Where a client goes if it names no node: to the latest leader, or else to the first node that's
// up, or else to the first node.
fn Simulation.default_node(self) -> NodeId {
  @latest_leader() else @hosts.find_where(host => not host.is_down) else 0
}

// Of the nodes that think they lead, returns the one with the highest term. A node that's down is
// never one of them, since a crash leaves it a follower.
fn Simulation.latest_leader(self) -> NodeId? {
  var latest: NodeId? = none, latest_term: Term = 0
  for id, host in @hosts {
    if host.node.role is :leader(_) and host.node.term > latest_term {
      latest = id
      latest_term = host.node.term
    }
  }

  latest
}

fn Simulation.register(edit self, id: NodeId, registration: Registration) {
  if @hosts[id].is_down {
    @record(:refused_registration(id, registration))
  } else {
    @give(id, :register(registration))
  }
}

fn Simulation.look_up(edit self, id: NodeId, service: Text) {
  // A lookup is either refused, by a node that's down, or asked, and then the theorems follow it.
  claim if (old @hosts)[id].is_down {
    @history == old @history + [Record { at: @now, what: :refused_lookup(id, service) }]
      and @steps.size == old @steps.size
  } else {
    @has_only_asked(old self, id, service)
  }

  if @hosts[id].is_down {
    @record(:refused_lookup(id, service))
  } else {
    @give(id, :look_up(service))
  }
}

fn Simulation.crash(edit self, id: NodeId) {
  if @hosts[id].is_down { return }
  @record(:crashed(id))
  @give(id, :crash)
  @hosts[id].is_down = true
}

fn Simulation.restart(edit self, id: NodeId) {
  @crash(id)
  @hosts[id].is_down = false
  @restart_election_timer(id)
  @record(:restarted(id, @hosts[id].node.term, @hosts[id].node.replica.log.size))
}

fn Simulation.tick(edit self) {
  spec sent = @sent()
  for message in @network.receive(@now) {
    invariant sent.is_prefix_of(@sent())

    if not @hosts[message.to].is_down { @give(message.to, :receive(message)) }
  }

  for id in 0..@hosts.size {
    if @hosts[id].is_down { continue }
    if @now >= @hosts[id].election_deadline { @time_out(id) }
    if @now % @heartbeat_interval == 0 { @give(id, :heartbeat) }
    @finish_work(id)
  }

  @now += 1
}

fn Simulation.time_out(edit self, id: NodeId) {
  proved require @is_up(id)

  @restart_election_timer(id)
  @give(id, :election_timeout)
}

fn Simulation.restart_election_timer(edit self, id: NodeId) {
  @hosts[id].election_deadline = @now + @election_timeouts.draw(edit @rng)
}

// What a node tells itself during a flush can give it more to apply or to answer.
fn Simulation.finish_work(edit self, id: NodeId) {
  proved require @is_up(id)

  loop {
    if not @hosts[id].is_paused { @give(id, :apply) }
    if not @give(id, :flush) { return }
  }
}

// Returns whether the node sent anything. Its messages to itself skip the network.
fn Simulation.give(edit self, id: NodeId, input: Input) -> ignorable Bool {
  proved require @may_give(id, input)
  claim @hosts.size == old @hosts.size and (old self).sent().is_prefix_of(@sent())
  claim @is_up(id)
  claim if input is :look_up(service) { @has_only_asked(old self, id, service) }

  messages = @take_step(id, input)
  spec sent = @sent()
  for message in messages {
    invariant @hosts.size == old @hosts.size and sent.is_prefix_of(@sent()) and @is_up(id)

    if message.to == id { @give(id, :receive(message)) } else { @network.send(message, @now) }
  }

  not messages.is_empty()
}

// Has a node handle one input, records what it did, and returns the messages that it sends.
fn Simulation.take_step(edit self, id: NodeId, input: Input) -> List<Message> {
  require id < @hosts.size
  proved require @may_give(id, input)
  claim @hosts.size == old @hosts.size and @sent() == (old self).sent() + result
  claim @is_up(id)
  claim if input is :look_up(service) {
    result.is_empty() and @has_only_asked(old self, id, service)
  }

  proof if input is :receive(message) { messages_spare_commits(@hosts.size, @steps, message) }
  spec before = @hosts[id].node
  output = @hosts[id].node.handle(input, @probe_list)
  spec step = Step { before, input, after: @hosts[id].node, output }
  prove world_after(@hosts.size, @steps).allows(step)
  proof run_goes_on(@hosts.size, @steps, step)
  @steps = proof_only(@steps + [step])

  Output { messages, events, restarts_election_timer } = take output
  for done, event in take events {
    invariant events_in(@history)
      == events_in(old @history) + happenings(id, step.output.events[..done])

    @history.push(Record { at: @now, what: :event(id, event) })
  }

  @traffic.add(messages)
  if restarts_election_timer { @restart_election_timer(id) }
  messages
}

fn Simulation.record(edit self, take what: Happening) {
  proved require what is not :event(_, _)

  @history.push(Record { at: @now, what })
}
