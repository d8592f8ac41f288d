// A leader's first commit in its term comes from counting replicas, which is reported. It can't
// come with its election, or from one of its own appends.
part of safety

spec fn appends_trail_leaders(world: World) -> Bool {
  every message in world.sent {
    if message.body is :append(append) {
      any leader in world.leaders {
        leader.term == message.term and append.committed == leader.replica.committed
      }
    }
  }
}

spec fn leaders_are_announced(world: World, run: [Step], time: Int) -> Bool {
  every node in world.nodes {
    if is_established(node) { was_established(run, time, node.id, node.term) }
  }
}

proof fn first_commit_is_counted(world: World, step: Step) {
  require is_sound(world), appends_trail_leaders(world), world.allows(step)
  require is_established(step.after), not is_established(step.before)
  claim step.establishes()

  leader_extends_its_log(world, step)

  // An append of its own term can't tell a leader of a commit that it hasn't made itself.
  if step.accepted() is some(append) { prove append.committed <= step.before.replica.committed }
}

proof fn step_announces_leaders(world: World, run: [Step], time: Size) {
  require time < run.size, is_sound(world), appends_trail_leaders(world), world.allows(run[time])
  require leaders_are_announced(world, run, time)
  claim leaders_are_announced(world.after(run[time]), run, time + 1)

  step = run[time]
  if is_established(step.after) and not is_established(step.before) {
    first_commit_is_counted(world, step)
  }
}

proof fn leaders_stay_announced(size: Size, run: [Step], time: Int) {
  require is_run(size, run), 0 <= time <= run.size
  claim appends_trail_leaders(world_at(size, run, time))
  claim leaders_are_announced(world_at(size, run, time), run, time)

  if time > 0 {
    leaders_stay_announced(size, run, time - 1)
    always_sound(size, run, time - 1)
    step_announces_leaders(world_at(size, run, time - 1), run, time - 1)
  }
}
