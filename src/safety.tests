// The theorems would say nothing if real nodes never met their conditions, so this shows that they
// do.
import ./node { Input }

const node_count = 3

const inputs: List<(Size, Input)> = [
  (0, :election_timeout),
  (0, :register(Registration { service: "api", address: "new" })),
  (0, :flush),
  (0, :apply),
  (1, :look_up("db")),
  (1, :crash),
  (0, :heartbeat),
  (1, :look_up("api")),
  (1, :flush),
  (0, :flush),
  (1, :apply),
  (1, :flush),
]

// Plays the inputs in turn, delivering every message after each one.
fn play() -> List<Step> {
  tested claim is_run(node_count, result)
  tested claim every answered, step in result {
    every event in step.output.events {
      if event is :answered(answer) {
        any asked in 0..answered { is_lookup(result, asked, answered, answer) }
      }
    }
  }

  var nodes = List.filled_by(node_count, id => Node(id, node_count)), run = List<Step>()
  for first in inputs {
    var queue = Deque.of([first])
    while queue.pop_front() is some((id, input)) {
      before = copy nodes[id]
      output = nodes[id].handle(input, :all)
      for message in output.messages { queue.push_back((message.to, :receive(message))) }
      run.push(Step { before, input, after: nodes[id], output })
    }
  }

  run
}

test "real nodes make a run, with an acknowledgement, a crash and a lookup in it" {
  events = play().flat_map(step => step.output.events)
  expect events.any(event => event is :acknowledged(_, _))
  expect events.any(event => event is :lost(_))
  expect events.last() is some(:answered(answer)) and answer.address == "new"
}
