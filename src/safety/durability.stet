// An acknowledged entry is one that a majority stored in its own term, and they never give it up.
part of safety

proof fn acknowledged_is_chosen(
  world: World,
  leader: Node,
  position: Position,
  registration: Registration,
) {
  require is_sound(world), world.nodes.has(leader), leads(leader), position.term == leader.term
  require position.index <= leader.replica.committed
  require has_registration(leader.replica.log, position, registration)
  claim world.is_chosen(position)
  claim has_registration(world.log_of(position.term), position, registration)

  prove is_in_order(leader.replica.log, leader.term)
  prove is_established(leader)

  commit_position_is_chosen(world, leader)
  prove every id in 0..world.nodes.size {
    if world.stored(id, commit_position(leader)) { world.stored(id, position) }
  }
}

proof fn majority_keeps(world: World, position: Position, registration: Registration) {
  require is_sound(world), world.is_chosen(position)
  require has_registration(world.log_of(position.term), position, registration)
  claim most_nodes(world.nodes.size, id => world.keeps(id, position, registration))

  prove world.is_viable(position)
  prove world.holders_carry(position)
  prove every id in 0..world.nodes.size {
    if world.stored(id, position) { world.keeps(id, position, registration) }
  } by {
    prove world.carries(world.nodes[id].replica.log, position)
    prove world.explains(world.nodes[id].replica.log)
  }
}
