// A cluster whose messages are delivered by hand, for tests that need an exact order.
import ./entries { Registration }
import ./messages { Message }
import ./node { Event, Input, Node }
import ./probe_list { ProbeList }
import ./quorum { NodeId }

pub data Bench {
  nodes: List<Node>,
  probe_list: ProbeList = :all,
  in_flight: List<Message> = [],
  events: List<(NodeId, Event)> = [],
}

pub fn Bench.new(size: Size) -> Bench {
  Bench { nodes: List.filled_by(size, id => Node(id, size)) }
}

pub fn Bench.give(edit self, id: NodeId, input: Input) {
  output = @nodes[id].handle(input, @probe_list)
  @in_flight.extend(output.messages)
  for event in output.events { @events.push((id, event)) }
}

// Delivers the chosen messages, and any chosen ones that they cause. The rest stay in flight.
pub fn Bench.deliver(edit self, is_chosen: fn(Message) -> Bool) {
  while @in_flight.find_where(is_chosen) is some(at) {
    message = @in_flight.remove(at)
    @give(message.to, :receive(message))
  }
}

// Lets a group of nodes talk among themselves until they have no more to say.
pub fn Bench.settle(edit self, group: [NodeId]) {
  loop {
    for id in group {
      @give(id, :apply)
      @give(id, :flush)
    }

    if not @in_flight.any(message => is_within(group, message)) { return }
    @deliver(message => is_within(group, message))
  }
}

// Holds an election, and stops before the winner has replicated anything.
pub fn Bench.elect(edit self, candidate: NodeId, voters: [NodeId]) {
  @give(candidate, :election_timeout)
  @deliver(message => message.body is :vote_request(_) | :vote and is_within(voters, message))
}

// A cluster in which node 0 leads term 1, and every node has applied api = old as entry 2.
pub fn Bench.running(size: Size) -> Bench {
  var bench = Bench(size)
  everyone = bench.nodes.map(node => node.id)
  bench.elect(0, everyone)
  bench.register(0, "old")
  bench.settle(everyone)
  bench
}

pub fn Bench.register(edit self, id: NodeId, address: Str) {
  @give(id, :register(Registration { service: "api", address }))
}

pub fn Bench.acknowledged(self) -> List<Text> {
  @events.filter_map(((_, event)) => {
    if event is :acknowledged(_, registration) { registration.address } else { none }
  })
}

// Each answer so far, as in "2: old by 1.3" for one that node 2 gave on term 1's third check.
pub fn Bench.answers(self) -> List<Text> {
  @events.filter_map(((id, event)) => {
    :answered(answer) = event else return none
    "{id}: {answer.address else "none"} by {answer.grant.check.term}.{answer.grant.check.number}"
  })
}

fn is_within(group: [NodeId], message: Message) -> Bool {
  group.has(message.from) and group.has(message.to)
}
