// What's true of checks and grants at any one time: they cover only lookups that have arrived, and
// a grant has a majority's confirmations behind it.
part of safety

spec fn World.arrived(self, id: Int) -> Int {
  if @nodes.get(id) is some(node) { node.lookups.arrived } else { 0 }
}

spec fn World.has_started(self, term: Int, number: Int) -> Bool {
  any leader in @leaders { leader.term == term and number <= checks_started(leader) }
}

spec fn World.confirmed(self, id: Int, term: Int, number: Size) -> Bool {
  any message in @sent {
    message.from == id and message.term == term and message.body == :confirmation(number)
  }
}

spec fn World.is_confirmed(self, check: CheckId) -> Bool {
  most_nodes(@nodes.size, id => @confirmed(id, check.term, check.number))
}

spec fn World.granted(self, reader: Int, grant: Grant) -> Bool {
  any message in @sent { message.to == reader and message.body == :grant(grant) }
}

spec fn grants_are_sound(world: World) -> Bool {
  (every message in world.sent { world.is_true_of_checks(message) })
    and (every node in world.nodes { world.backs_checks_of(node) })
    and kept_grants_were_sent(world)
    and every node in world.nodes {
      every batch in node.lookups.granted { world.granted(node.id, batch.grant) }
    }
}

// So sending a grant again does nothing that the network couldn't do by repeating it.
spec fn kept_grants_were_sent(world: World) -> Bool {
  every node in world.nodes {
    every reader in 0..node.cluster_size {
      if latest_grant(node, reader) is some(grant) { world.granted(reader, grant) }
    }
  }
}

proof fn grant_is_new_or_repeated(world: World, step: Step) {
  require kept_grants_were_sent(world), world.allows(step)
  claim every message in step.output.messages {
    if message.body is :grant(grant) {
      step.may_grant(message.to, grant) or world.granted(message.to, grant)
    }
  }
}

spec fn World.is_true_of_checks(self, message: Message) -> Bool {
  match message.body {
    :check_request(through) => through <= @arrived(message.from)
    :probe(number) | :confirmation(number) => @has_started(message.term, number)
    :grant(grant) => @is_confirmed(grant.check)
      and if message.to < @nodes.size { grant.through <= @arrived(message.to) }
    else => true
  }
}

spec fn World.backs_checks_of(self, node: Node) -> Bool {
  every id in 0..@nodes.size {
    requested(node, id) <= @arrived(id)
      and if running_check(node) is some(check) {
        covered(check, id) <= @arrived(id)
          and if has_confirmed(check, id) { @confirmed(id, node.term, check.number) }
      }
  }
}

proof fn stays_confirmed(world: World, step: Step, check: CheckId) {
  claim if world.is_confirmed(check) { world.after(step).is_confirmed(check) }
}

proof fn grant_is_confirmed(world: World, step: Step, reader: Int, grant: Grant) {
  require is_well_formed(world), grants_are_sound(world), world.allows(step)
  require step.may_grant(reader, grant)
  claim world.is_confirmed(grant.check)
}

proof fn check_report_stays_true(world: World, step: Step, message: Message) {
  require is_well_formed(world), grants_are_sound(world), world.allows(step)
  require world.sent.has(message) or step.may_send(message)
  claim world.after(step).is_true_of_checks(message)

  if message.body is :grant(grant) {
    if step.may_grant(message.to, grant) { grant_is_confirmed(world, step, message.to, grant) }
    stays_confirmed(world, step, grant.check)
  }
}

proof fn grants_stay_sound(world: World, step: Step) {
  require is_well_formed(world), grants_are_sound(world), world.allows(step)
  claim grants_are_sound(world.after(step))

  next = world.after(step)
  prove every message in next.sent { next.is_true_of_checks(message) } by {
    check_report_stays_true(world, step, message)
  }

  prove next.backs_checks_of(step.after)
  prove kept_grants_were_sent(next)
}
