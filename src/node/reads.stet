// How a lookup is answered without a log entry. The leader notes its commit position, a majority
// confirms that it still leads, and the lookup is answered once that position is applied.
part of node

// A new leader has every committed entry, but doesn't know how far they go until it commits one of
// its own.
fn Node.is_new_leader(self) -> Bool { @role is :leader(_) and not @has_committed_in_term() }

fn Node.look_up(edit self, service: Str) -> Output {
  claim is_allowed(Step { before: old self, input: :look_up(service), after: self, output: result })

  Output { events: [:asked(@lookups.add(service))] }
}

fn Node.request_check(edit self, edit output: Output) {
  :follower(some(following)) = edit @role else return
  if following.request is not none or @lookups.unchecked.is_empty() { return }
  following.request = Request { through: @lookups.arrived }
  @send(following.leader, :check_request(@lookups.arrived), edit output)
}

// Gives up on a request that has lasted from one heartbeat to the next, so that it's made again.
fn Node.expire_request(edit self) {
  :follower(some(following)) = edit @role else return
  edit request = following.request else return
  if request.is_overdue { following.request = none } else { request.is_overdue = true }
}

fn Node.note_request(edit self, reader: NodeId, through: Ticket, edit output: Output) {
  :leader(leadership) = edit @role else return
  grant = leadership.checks.request(reader, through) else return
  @send(reader, :grant(grant), edit output)
}

fn Node.may_start_check(self) -> Bool {
  @role is :leader(leadership) and leadership.checks.running is none and @has_committed_in_term()
}

// Starts a check if any node has asked for one. The leader asks for its own lookups at this last
// moment, as a follower would.
fn Node.start_check(edit self, probe_list: ProbeList, edit output: Output) {
  claim if is_probing(output) and not is_probing(old output) {
    follows_list(self, probe_list, output.messages)
  }

  if not @lookups.unchecked.is_empty() { @note_request(@id, @lookups.arrived, edit output) }
  :leader(leadership) = edit @role else return
  number = leadership.checks.start(@replica.committed) else return
  id = CheckId { term: @term, number }
  targets = probe_list.targets(@id, @cluster_size)
  output.events.push(:check_started(id, @replica.committed, targets.is_list_too_short))
  @send_probes(targets, edit output)
}

// Probes the silent nodes again if a check has lasted from one heartbeat to the next.
fn Node.repeat_probes(edit self, probe_list: ProbeList, edit output: Output) {
  :leader(leadership) = edit @role else return
  check = leadership.checks.running else return
  if replace(edit leadership.check_at_heartbeat, check.number) != check.number { return }
  @send_probes(probe_list.targets(@id, @cluster_size), edit output)
}

// Probes the targets that haven't confirmed the running check.
fn Node.send_probes(self, targets: Targets, edit output: Output) {
  claim if rules.running_check(self) is some(check) and not has_probes(old output.messages) {
    every id, is_probed in targets.is_probed {
      probing.has_probe(output.messages, id) == (is_probed and not rules.has_confirmed(check, id))
    }
  }

  claim every message in output.messages {
    (old output.messages).has(message)
      or (message.from == @id
        and message.term == @term
        and message.body == :probe(rules.checks_started(self)))
  }

  :leader(leadership) = @role else return
  check = leadership.checks.running else return
  for to, is_probed in targets.is_probed {
    if is_probed and not check.confirmations.has_agreed[to] {
      @send(to, :probe(check.number), edit output)
    }
  }
}

fn Node.confirm(edit self, leader: NodeId, number: Size, edit output: Output) {
  @hear_from(leader, edit output)
  @send(leader, :confirmation(number), edit output)
}

fn Node.count_confirmation(edit self, from: NodeId, number: Size, edit output: Output) {
  proved require is_quiet(output)
  claim is_allowed(reaction(old self, from, :confirmation(number), self, output))
  claim deposes_no_more(old output, output)
  claim every message in output.messages { message.body is :grant(_) }

  :leader(leadership) = edit @role else return
  id = CheckId { term: @term, number }
  check = leadership.checks.confirm(from, id) else return
  output.events.push(:check_confirmed(id, check.confirmations.members()))
  @send_grants(check, id, edit output)

  spec step = reaction(old self, from, :confirmation(number), self, output)
  prove step.concludes(id)
  prove every event in output.events { step.may_report(event) }
  prove every message in output.messages { step.may_send(message) }
  prove rules.obeys_remembering(step)
}

fn Node.send_grants(self, check: Check, id: CheckId, edit output: Output) {
  proved require output.messages.is_empty()
  claim every message in output.messages {
    message.from == @id
      and message.term == @term
      and message.body is :grant(grant)
      and check.grant_for(message.to, id) == grant
  }

  claim every to in 0..check.covers.size {
    if check.grant_for(to, id) is some(grant) { rules.has_grant(output.messages, to, grant) }
  }

  for to in 0..check.covers.size {
    if check.grant_for(to, id) is some(grant) { @send(to, :grant(grant), edit output) }
  }
}

fn Node.accept_grant(edit self, grant: Grant) {
  @lookups.grant(grant)
  :follower(some(following)) = edit @role else return
  if following.request is some(request) and request.through <= grant.through {
    following.request = none
  }
}

fn Node.answer_lookups(edit self, edit output: Output) {
  claim @lookups.arrived == old @lookups.arrived
  claim every batch in @lookups.granted { (old @lookups.granted).has(batch) }
  claim every event in output.events {
    (old output.events).has(event)
      or (event is :answered(answer) and rules.may_answer(old self, answer))
  }

  claim every lookup: Lookup {
    @lookups.copies_of(lookup) + answers_to(lookup, output.events)
      == (old @lookups).copies_of(lookup) + answers_to(lookup, old output.events)
  }

  // This also holds back lookups that were granted while the node was a follower.
  if @is_new_leader() { return }
  ready = @lookups.release(@replica.applied)
  spec batches = ready
  for done, batch in take ready {
    invariant every event in output.events {
      (old output.events).has(event)
        or (event is :answered(answer) and rules.may_answer(old self, answer))
    }

    invariant every lookup: Lookup {
      answers_to(lookup, output.events)
        == answers_to(lookup, old output.events) + copies_in(batches[..done], lookup)
    }

    @answer_batch(batch, edit output)
  }
}

fn Node.answer_batch(self, take batch: Batch, edit output: Output) {
  claim output.events
    == old output.events + batch.lookups.map(lookup => @answer(lookup, batch.grant))

  for lookup in take batch.lookups { output.events.push(@answer(lookup, batch.grant)) }
}

fn Node.answer(self, take lookup: Lookup, grant: Grant) -> Event {
  address = @replica.address_of(lookup.service)
  :answered(Answer { lookup, address, grant, applied: @replica.applied })
}
