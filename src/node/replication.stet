// How a registration gets into every log, and is committed, applied and acknowledged.
part of node

fn Node.register(edit self, registration: Registration) -> Output {
  claim is_allowed(Step {
    before: old self,
    input: :register(registration),
    after: self,
    output: result,
  })

  if @role is not :leader(_) { return Output { events: [:refused(registration)] } }
  @replica.append(Entry { term: @term, change: :register(registration) })
  Output { events: [:accepted(@replica.last(), registration)] }
}

// Sends each node the entries and the commit position that it hasn't been sent. A heartbeat goes
// out even with no news, and a node that missed something replies with a mismatch.
fn Node.replicate(edit self, is_heartbeat: Bool, edit output: Output) {
  claim only_notes_sending(old self, self)
  claim every message in output.messages {
    (old output.messages).has(message) or is_own_append(self, message)
  }

  :leader(leadership) = edit @role else return
  (log, committed) = (@replica.log[..], @replica.committed)
  for to, edit progress in leadership.progress {
    has_news = progress.sent < log.size or progress.commit_sent < committed
    if not has_news and not is_heartbeat { continue }
    after = position_at(log, progress.sent)
    append = Append { after, entries: log[after.index..], committed, attempt: progress.attempt }
    output.messages.push(Message { from: @id, to, term: @term, body: :append(append) })
    progress.sent = log.size
    progress.commit_sent = committed
  }
}

spec fn only_notes_sending(before: Node, after: Node) -> Bool {
  :leader(was) = before.role else return after.role == before.role
  after.role is :leader(now)
    and now.checks == was.checks
    and every id in 0..before.cluster_size { rules.matched(after, id) == rules.matched(before, id) }
}

spec fn is_own_append(node: Node, message: Message) -> Bool {
  message.from == node.id
    and message.term == node.term
    and message.body is :append(append)
    and rules.may_offer(node, append)
}

fn Node.accept_entries(edit self, leader: NodeId, append: Append, edit output: Output) {
  proved require spares_commits(self, Message {
    from: leader,
    to: @id,
    term: @term,
    body: :append(append),
  })

  @hear_from(leader, edit output)
  if not @replica.holds(append.after) {
    @send(leader, :mismatch(append.attempt, @replica.committed), edit output)
    return
  }

  // Entries past this message's may be left from an older leader, so they can't be committed yet.
  through = append.after.index + append.entries.size
  @replica.merge(append.after.index, append.entries)
  @replica.commit_through(min(append.committed, through))
  @send(leader, :appended(through), edit output)
}

// Each append after a gap draws a mismatch, but only the first has the missing entries sent again.
fn Node.rewind(edit self, follower: NodeId, attempt: Size, committed: Size) {
  :leader(leadership) = edit @role else return
  edit progress = leadership.progress[follower]
  if attempt != progress.attempt { return }
  progress.attempt += 1
  progress.sent = max(committed, progress.matched)
}

// An entry of an older term could still be replaced though a majority holds it, so it's only
// committed along with a later entry of the leader's own.
fn Node.count_replica(edit self, follower: NodeId, through: Size, edit output: Output) {
  proved require is_quiet(output)
  claim is_allowed(reaction(old self, follower, :appended(through), self, output))
  claim deposes_no_more(old output, output)

  :leader(leadership) = edit @role else return
  edit progress = leadership.progress[follower]
  progress.matched = max(progress.matched, through)
  position = position_at(@replica.log, held_by_majority(leadership.progress, @replica.committed))
  if position.term != @term { return }
  if not @has_committed_in_term() { output.events.push(:established(position)) }
  @replica.commit_through(position.index)
}

// Returns the last entry that a majority holds, or `committed` if that's later.
fn held_by_majority(progress: [Progress], committed: Size) -> Size {
  claim result == committed or (result > committed and is_held(progress, result))

  var index = committed
  while is_majority(progress.count(node => node.matched >= index + 1), progress.size) { index += 1 }
  index
}

spec fn is_held(progress: [Progress], index: Int) -> Bool {
  rules.most_nodes(progress.size, id => progress.get(id) is some(node) and node.matched >= index)
}

fn Node.has_committed_in_term(self) -> Bool {
  position_at(@replica.log, @replica.committed).term == @term
}

fn Node.apply(edit self) -> Output {
  claim is_allowed(Step { before: old self, input: :apply, after: self, output: result })

  var output = Output {}
  while @replica.applied < @replica.committed {
    entry = @replica.apply_next()
    was_accepted_here = @role is :leader(_) and entry.term == @term
    if was_accepted_here and entry.change is :register(registration) {
      position = Position { term: entry.term, index: @replica.applied }
      output.events.push(:acknowledged(position, registration))
    }
  }

  output
}
