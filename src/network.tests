fn network_with(conditions: [Condition]) -> Network {
  var network = Network(random.new(1))
  for condition in conditions { network.set(condition) }
  network
}

fn probe(from: NodeId, to: NodeId, number: Size = 1) -> Message {
  Message { from, to, term: 1, body: :probe(number) }
}

fn Network.drain(edit self) -> List<Message> {
  var messages = List<Message>()
  for now in 0..100 { messages.append(@receive(now)) }
  messages
}

test "a message arrives once, after 5 ms" {
  var network = network_with([])
  network.send(probe(0, 1), 10)
  expect network.receive(14).is_empty()
  expect network.receive(15) == [probe(0, 1)]
  expect network.drain().is_empty()
}

test "messages stay on their side of a partition, and unlisted nodes share a side" {
  var network = network_with([:partition([[0, 1], [2]])])
  for (from, to) in [(0, 1), (1, 2), (2, 3), (3, 4), (4, 0)] { network.send(probe(from, to), 0) }
  network.set(:heal)
  network.send(probe(0, 2), 0)
  expect network.drain() == [probe(0, 1), probe(3, 4), probe(0, 2)]
}

test "a partition cuts off a message that's on its way" {
  var network = network_with([])
  network.send(probe(0, 1), 0)
  network.set(:partition([[0]]))
  expect network.drain().is_empty()
}

type Member = Int where 0 <= it <= 3

type Action = send(from: Member, to: Member) | isolate(Member) | heal | tick

test "a message arrives unless its ends were apart at some time on its way" (
  actions: List<Action>,
) {
  var network = network_with([]), now: Millis = 0, isolated: Member? = none
  var expected = List<Message>(), received = List<Message>()
  for number, action in actions + List.filled(6, Action.tick) {
    match action {
      :send(from, to) => {
        network.send(probe(from, to, number), now)
        expected.push(probe(from, to, number))
      }
      :isolate(node) => {
        network.set(:partition([[node]]))
        isolated = node
      }
      :heal => {
        network.set(:heal)
        isolated = none
      }
      :tick => {
        received.append(network.receive(now))
        now += 1
      }
    }

    expected.retain(message => {
      received.has(message) or (isolated == message.from) == (isolated == message.to)
    })
  }

  expect received == expected
}

test "messages can be lost or repeated" {
  (condition, copies) = each((Condition.loss(100), 0), (Condition.duplication(100), 2))
  var network = network_with([condition])
  network.send(probe(0, 1), 0)
  expect network.drain().size == copies
}

test "a range of delays reorders messages" {
  var network = network_with([:delay(TimeRange { shortest: 1, longest: 50 })])
  sent = List.filled_by(20, number => probe(0, 1, number))
  for message in sent { network.send(message, 0) }
  received = network.drain()
  expect received != sent and received.size == 20 and sent.all(message => received.has(message))
}
