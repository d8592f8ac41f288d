// What the report calls nodes and checks.
import ./checks { CheckId }
import ./quorum { NodeId }

pub fn node_name(id: NodeId) -> Text { "n{id + 1}" }

pub fn node_names(nodes: [NodeId]) -> Text { nodes.map(node_name).join(" ") }

pub fn check_name(check: CheckId) -> Text { "{check.term}.{check.number}" }
