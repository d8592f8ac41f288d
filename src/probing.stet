// Where a leader's probes have to go. `Node.handle` claims this. The theorems in src/safety.stet
// don't need it, so they hold whatever the list is.
import ./checks { Check }
import ./messages { Message }
import ./node { Event, Node, Output }
import ./probe_list { ProbeList }
import ./rules { has_confirmed, most_nodes, running_check }

// Whether the list has a leader probe this node.
pub spec fn is_wanted(node: Int, leader: Int, list: ProbeList) -> Bool {
  node == leader
    or if list is :only(nodes) {
      any listed in nodes { listed == node }
    }
}

pub spec fn is_too_short(list: ProbeList, leader: Int, cluster_size: Int) -> Bool {
  not most_nodes(cluster_size, id => is_wanted(id, leader, list))
}

pub spec fn is_due(node: Int, check: Check, leader: Int, list: ProbeList) -> Bool {
  cluster_size = check.confirmations.has_agreed.size
  not has_confirmed(check, node)
    and (is_wanted(node, leader, list) or is_too_short(list, leader, cluster_size))
}

pub spec fn has_probe(messages: [Message], to: Int) -> Bool {
  any message in messages { message.to == to and message.body is :probe(_) }
}

pub spec fn has_probes(messages: [Message]) -> Bool {
  any message in messages { message.body is :probe(_) }
}

// Whether a step with this output starts a check or sends any probe.
pub spec fn is_probing(output: Output) -> Bool {
  has_probes(output.messages) or any event in output.events { event is :check_started(_, _, _) }
}

// The probes go to just the nodes that are due one.
pub spec fn follows_list(leader: Node, list: ProbeList, messages: [Message]) -> Bool {
  check = running_check(leader) else return false
  leader.id < leader.cluster_size and every id in 0..leader.cluster_size {
    has_probe(messages, id) == is_due(id, check, leader.id, list)
  }
}

// A check that starts says whether the list is too short.
pub spec fn reports_list(leader: Node, list: ProbeList, events: [Event]) -> Bool {
  every event in events {
    if event is :check_started(_, _, says_too_short) {
      says_too_short == is_too_short(list, leader.id, leader.cluster_size)
    }
  }
}

// The check has its majority if every node that's probed confirms it.
pub spec fn probes_enough(leader: Node, messages: [Message]) -> Bool {
  check = running_check(leader) else return false
  most_nodes(leader.cluster_size, id => has_confirmed(check, id) or has_probe(messages, id))
}

// Either the list is enough, or every node that hasn't confirmed the check is probed.
pub proof fn following_is_enough(leader: Node, list: ProbeList, messages: [Message]) {
  claim if follows_list(leader, list, messages) { probes_enough(leader, messages) }
}
