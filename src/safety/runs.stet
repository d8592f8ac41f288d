// The words that the theorems are stated in: what a run is, and what can happen in one.
part of safety

pub spec data World {
  nodes: List<Node>,
  sent: List<Message> = [],
  leaders: List<Node> = [],  // each state that a leader has been in, oldest first
}

pub spec fn World.allows(self, step: Step) -> Bool {
  id = step.before.id
  id < @nodes.size
    and identical(step.before, @nodes[id])
    and is_allowed(step)
    and if step.input is :receive(message) { message.to == id and @sent.has(message) }
}

pub spec fn World.after(self, step: Step) -> World {
  if step.before.id >= @nodes.size { return self }
  World {
    nodes: @nodes.with_item_at(step.before.id, step.after),
    sent: @sent + step.output.messages,
    leaders: if leads(step.after) { @leaders + [step.after] } else { @leaders },
  }
}

// The cluster as it stands before step number `time`.
pub spec fn world_at(size: Size, run: [Step], time: Int) -> World {
  claim result.nodes.size == size

  if 0 < time <= run.size { return world_at(size, run, time - 1).after(run[time - 1]) }
  World { nodes: new_nodes(size, size) }
}

spec fn new_nodes(count: Size, size: Size) -> [Node] {
  claim result.size == count
  claim every id in 0..count { identical(result[id], Node(id, size)) }

  if count == 0 { [] } else { new_nodes(count - 1, size) + [Node(count - 1, size)] }
}

pub spec fn is_run(size: Size, run: [Step]) -> Bool {
  every time in 0..run.size { world_at(size, run, time).allows(run[time]) }
}

// The cluster as it stands after the last step.
pub spec fn world_after(size: Size, run: [Step]) -> World { world_at(size, run, run.size) }

pub spec fn happens(run: [Step], time: Size, event: Event) -> Bool {
  time < run.size and run[time].output.events.has(event)
}

// Step number `time` reports that this check starts, at this commit position.
pub spec fn check_starts(run: [Step], time: Size, check: CheckId, index: Size) -> Bool {
  time < run.size and run[time].reports_start(check, index)
}

// A lookup arrives at a node in step `asked`, and that node gives this answer in step `answered`.
pub spec fn is_lookup(run: [Step], asked: Size, answered: Size, answer: Answer) -> Bool {
  asked <= answered
    and happens(run, asked, :asked(answer.lookup))
    and happens(run, answered, :answered(answer))
    and run[asked].before.id == run[answered].before.id
}
