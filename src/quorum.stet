// Counts the nodes that have agreed to something, such as a vote or a check.

// A node's place in the cluster, from 0.
pub type NodeId = Size

pub fn is_majority(count: Int, cluster_size: Size) -> Bool { count > cluster_size / 2 }

pub type Quorum { pub readonly has_agreed: List<Bool> }

pub fn Quorum.new(cluster_size: Size) -> Quorum {
  Quorum { has_agreed: List.filled(cluster_size, false) }
}

// A node counts once, however often the network repeats its message.
pub fn Quorum.add(edit self, node: NodeId) { @has_agreed[node] = true }

pub fn Quorum.is_majority(self) -> Bool {
  is_majority(@has_agreed.count(agreed => agreed), @has_agreed.size)
}

pub fn Quorum.members(self) -> List<NodeId> {
  claim result.size == @has_agreed.count(agreed => agreed)
  claim every i, node in result {
    @has_agreed.get(node) == true and every j in 0..i { result[j] < node }
  }

  var members = List<NodeId>()
  for node, agreed in @has_agreed {
    if agreed { members.push(node) }
  }

  members
}

test "half is no majority, and a repeated message adds nothing" {
  var quorum = Quorum(4)
  for node in [3, 0, 3] { quorum.add(node) }
  expect not quorum.is_majority()
  quorum.add(1)
  expect quorum.is_majority() and quorum.members() == [0, 1, 3]
}
