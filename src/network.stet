// A simulated network, which delays, reorders, loses and repeats messages, and can be partitioned.
import random
import ./durations { Millis, TimeRange }
import ./messages { Message }
import ./quorum { NodeId }

pub type Percent = Int where 0 <= it <= 100

pub type Condition =
  | partition(sides: List<List<NodeId>>)  // the nodes that aren't listed make one more side
  | heal
  | delay(TimeRange)
  | loss(Percent)
  | duplication(Percent)

pub type Network {
  rng: random.Rng,
  side_of: Map<NodeId, Size> = Map(),
  delay: TimeRange = TimeRange { shortest: 5, longest: 5 },
  loss: Percent = 0,
  duplication: Percent = 0,
  arrivals: Map<Millis, List<Message>> = Map(),
}

pub fn Network.new(take rng: random.Rng) -> Network { Network { rng } }

// Whether the message is on its way.
pub spec fn Network.carries(self, message: Message) -> Bool {
  any _, messages in @arrivals { messages.has(message) }
}

pub fn Network.set(edit self, condition: Condition) {
  match condition {
    :partition(sides) => {
      @side_of.clear()
      for side, nodes in sides {
        for node in nodes { @side_of[node] = side }
      }

      // The messages that it cuts off on their way are lost, however soon it ends.
      for _, edit messages in @arrivals { messages.retain(message => connects(@side_of, message)) }
    }
    :heal => @side_of.clear()
    :delay(delay) => @delay = delay
    :loss(percent) => @loss = percent
    :duplication(percent) => @duplication = percent
  }
}

pub fn Network.send(edit self, message: Message, now: Millis) {
  claim every other: Message {
    if @carries(other) { other == message or (old self).carries(other) }
  }

  if not connects(@side_of, message) or @happens(@loss) { return }
  copies = if @happens(@duplication) { 2 } else { 1 }
  for _ in 0..copies {
    arrival = now + @delay.draw(edit @rng)
    @arrivals.get_or_insert(arrival, []).push(message)
  }
}

// Takes the messages that arrive at this time.
pub fn Network.receive(edit self, now: Millis) -> List<Message> {
  // The network makes up no message, and alters none.
  claim every message: Message {
    if result.has(message) or @carries(message) { (old self).carries(message) }
  }

  @arrivals.swap_remove(now) else []
}

fn connects(side_of: Map<NodeId, Size>, message: Message) -> Bool {
  side_of.get(message.from) == side_of.get(message.to)
}

fn Network.happens(edit self, chance: Percent) -> Bool { @rng.below(100) < chance }
