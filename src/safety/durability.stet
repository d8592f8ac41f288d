// An acknowledged entry is one that a majority stored in its own term, and they never give it up.
part of safety

proof fn acknowledged_is_chosen(
  world: World,
  leader: Node,
  position: Position,
  registration: Registration,
) {
  require is_sound(world), world.nodes.has(leader), leads(leader), position.term == leader.term
  require position.index <= leader.replica.committed
  require has_registration(leader.replica.log, position, registration)
  claim world.is_chosen(position)
  claim has_registration(world.log_of(position.term), position, registration)

  prove is_in_order(leader.replica.log, leader.term)

  commit_position_is_chosen(world, leader)
  prove every id in 0..world.nodes.size {
    if world.stored(id, commit_position(leader)) { world.stored(id, position) }
  }
}

proof fn majority_keeps(world: World, position: Position, registration: Registration) {
  require is_sound(world), world.is_chosen(position)
  require has_registration(world.log_of(position.term), position, registration)
  claim most_nodes(world.nodes.size, id => world.keeps(id, position, registration))

  prove world.holders_carry(position)
  prove every id in 0..world.nodes.size {
    if world.stored(id, position) { world.keeps(id, position, registration) }
  } by {
    prove world.carries(world.nodes[id].replica.log, position)
    prove world.explains(world.nodes[id].replica.log)
  }
}

// The sender's log has all that the node has committed, and the append is a piece of that log.
proof fn append_spares_commits(world: World, node: Node, message: Message) {
  require is_sound(world), world.nodes.has(node), world.sent.has(message)
  claim spares_commits(node, message)

  (log, committed) = (node.replica.log, node.replica.committed)
  :append(append) = message.body else return
  if message.term < node.term or not holds(log, append.after.term, append.after.index) { return }
  source = world.log_of(message.term)
  prove source.size > 0 and is_cut_from(append, source)
  leader_has_settled(world, log, committed, node.term, message.term)

  // What's offered is a prefix of the leader's log, and so is what's committed. So whichever is
  // shorter is a prefix of the other.
  offered = log[..append.after.index] + append.entries
  prove agree(offered, source, offered.size)
}
