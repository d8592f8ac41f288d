// Chooses the nodes that a leader's checks probe. src/probing.stet says what that has to come to.
import ./probing { is_too_short, is_wanted }
import ./quorum { NodeId, is_majority }

pub type ProbeList = all | only(List<NodeId>)

// What a list comes to under one leader.
pub data Targets { is_probed: List<Bool>, is_list_too_short: Bool }

pub fn ProbeList.targets(self, leader: NodeId, cluster_size: Size) -> Targets {
  require leader < cluster_size
  claim result.is_list_too_short == is_too_short(self, leader, cluster_size)
  claim result.is_probed.size == cluster_size
  claim every node, is_probed in result.is_probed {
    is_probed == (is_wanted(node, leader, self) or is_too_short(self, leader, cluster_size))
  }

  is_listed = @with_leader(leader, cluster_size)
  if is_majority(is_listed.count(listed => listed), cluster_size) {
    return Targets { is_probed: is_listed, is_list_too_short: false }
  }

  // Following a list that's too short would hold the lookups for good, even with no faults.
  Targets { is_probed: List.filled(cluster_size, true), is_list_too_short: true }
}

// Says of each node whether it's on the list, as a leader always is.
fn ProbeList.with_leader(self, leader: NodeId, cluster_size: Size) -> List<Bool> {
  claim leader < cluster_size and result.size == cluster_size
  claim every node, is_listed in result { is_listed == is_wanted(node, leader, self) }

  var is_listed = List.filled(cluster_size, self is :all)
  is_listed[leader] = true
  if self is :only(nodes) {
    for node in nodes { is_listed[node] = true }
  }

  is_listed
}
