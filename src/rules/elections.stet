part of rules

pub spec fn leads(node: Node) -> Bool { node.role is :leader(_) }

pub spec fn campaigns(node: Node) -> Bool { node.role is :candidate(_) }

pub spec fn has_vote(node: Node, voter: Int) -> Bool {
  node.role is :candidate(votes) and votes.has_agreed.get(voter) == true
}

pub spec fn Step.knows_vote(self, voter: Int) -> Bool {
  has_vote(@before, voter) or @heard_from(voter) is some(:vote)
}

// A campaign begins with a new term, and is won by a majority's votes in that term. The winner
// leads until its term is over, or it crashes.
pub spec fn obeys_roles(step: Step) -> Bool {
  Step { before, after, .. } = step
  is_same_term = after.term == before.term
  (if leads(before) and is_same_term { leads(after) or step.input is :crash })
    and (if leads(after) { is_same_term })
    and (if leads(after) and not leads(before) {
      campaigns(before) and most_nodes(before.cluster_size, voter => step.knows_vote(voter))
    })
    and (if campaigns(after) {
      after.replica.log == before.replica.log and (campaigns(before) or not is_same_term)
    })
    and every voter in 0..before.cluster_size {
      if has_vote(after, voter) { is_same_term and step.knows_vote(voter) }
    }
}

// A node doesn't change its vote during a term.
pub spec fn obeys_voting(step: Step) -> Bool {
  Step { before, after, .. } = step
  if after.term == before.term and before.voted_for is not none {
    after.voted_for == before.voted_for
  }
}

pub spec fn ends_at(log: [Entry], last: Position) -> Bool {
  last.index == log.size and last.term == term_at(log, log.size)
}

pub spec fn is_no_older(last_term: Int, size: Int, log: [Entry]) -> Bool {
  last_term > term_at(log, log.size) or (last_term == term_at(log, log.size) and size >= log.size)
}
