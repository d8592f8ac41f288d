// A cluster whose messages are delivered by hand, for tests that need an exact order.
import ./messages { Message }
import ./node { Event, Input, Node }
import ./quorum { NodeId }

pub data Bench {
  nodes: List<Node>,
  in_flight: List<Message> = [],
  events: List<(NodeId, Event)> = [],
}

pub fn Bench.new(size: Size) -> Bench {
  Bench { nodes: List.filled_by(size, id => Node(id, size)) }
}

pub fn Bench.give(edit self, id: NodeId, input: Input) {
  output = @nodes[id].handle(input)
  @in_flight.extend(output.messages)
  for event in output.events { @events.push((id, event)) }
}

// Delivers the chosen messages, and any chosen ones that they cause. The rest stay in flight.
pub fn Bench.deliver(edit self, is_chosen: fn(Message) -> Bool) {
  while @in_flight.find_where(is_chosen) is some(at) {
    message = @in_flight.remove(at)
    @give(message.to, :receive(message))
  }
}

// Lets a group of nodes talk among themselves until they have no more to say.
pub fn Bench.settle(edit self, group: [NodeId]) {
  @deliver(message => group.has(message.from) and group.has(message.to))
}

// Holds an election, and stops before the winner has replicated anything.
pub fn Bench.elect(edit self, candidate: NodeId, voters: [NodeId]) {
  @give(candidate, :election_timeout)
  @deliver(message => {
    message.body is :vote_request(_) | :vote and voters.has(message.from) and voters.has(message.to)
  })
}
