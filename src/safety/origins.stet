// Each registration in a log or a message came from a client.
part of safety

spec fn is_genuine(entries: [Entry], run: [Step], time: Int) -> Bool {
  every entry in entries {
    if entry.change is :register(registration) { was_registered(run, time, registration) }
  }
}

spec fn entries_are_genuine(world: World, run: [Step], time: Int) -> Bool {
  (every node in world.nodes { is_genuine(node.replica.log, run, time) })
    and every message in world.sent {
      if message.body is :append(append) { is_genuine(append.entries, run, time) }
    }
}

proof fn step_adds_genuine_entries(world: World, run: [Step], time: Size) {
  require time < run.size, world.allows(run[time]), entries_are_genuine(world, run, time)
  claim entries_are_genuine(world.after(run[time]), run, time + 1)

  step = run[time]
  prove is_genuine(step.before.replica.log, run, time + 1)
}

proof fn entries_stay_genuine(size: Size, run: [Step], time: Int) {
  require is_run(size, run), 0 <= time <= run.size
  claim entries_are_genuine(world_at(size, run, time), run, time)

  if time > 0 {
    entries_stay_genuine(size, run, time - 1)
    step_adds_genuine_entries(world_at(size, run, time - 1), run, time - 1)
  }
}

proof fn latest_is_logged(log: [Entry], service: Text) {
  claim if latest_address(log, service) is some(address) {
    any entry in log { entry.change == :register(Registration { service, address }) }
  }

  if log.size > 0 { latest_is_logged(log[..log.size - 1], service) }
}
