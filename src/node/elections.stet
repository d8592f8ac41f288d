// How a node becomes the leader of a term, and how it stops being one.
part of node

fn Node.enter_term(edit self, term: Term, edit output: Output) {
  if @role is :leader(_) {
    output.events.push(:deposed(@term))
    output.restarts_election_timer = true
  }

  @term = term
  @voted_for = none
  @role = :follower(none)
}

fn Node.campaign(edit self) -> Output {
  claim is_allowed(Step { before: old self, input: :election_timeout, after: self, output: result })

  var output = Output {}
  if @role is :leader(_) { return output }
  @term += 1
  @voted_for = @id
  @role = :candidate(Quorum(@cluster_size))
  output.events.push(:campaigned(@term))
  @broadcast(:vote_request(@replica.last()), edit output)
  output
}

// Refusing a candidate whose log is behind is what gives each leader every committed entry.
fn Node.consider_candidate(edit self, candidate: NodeId, last: Position, edit output: Output) {
  if @voted_for is some(chosen) and chosen != candidate { return }
  if last.is_behind(@replica.last()) { return }
  @voted_for = candidate
  output.restarts_election_timer = true
  @send(candidate, :vote, edit output)
}

fn Node.count_vote(edit self, voter: NodeId, edit output: Output) {
  proved require is_quiet(output)
  claim is_allowed(reaction(old self, voter, :vote, self, output))
  claim deposes_no_more(old output, output)

  :candidate(votes) = edit @role else return
  votes.add(voter)
  if not votes.is_majority() { return }
  progress = List.filled(@cluster_size, Progress { sent: @replica.log.size })
  @role = :leader(Leadership { progress, checks: Checks(@cluster_size) })
  @replica.append(Entry { term: @term, change: :no_op })
  output.events.push(:elected(@term))
}

// Notes a message that only the leader of this node's term can have sent.
fn Node.hear_from(edit self, leader: NodeId, edit output: Output) {
  if @role is :leader(_) { return }
  if @role is not :follower(some(_)) { @role = :follower(Following { leader }) }
  output.restarts_election_timer = true
}
