// One node of the directory, which follows Raft. It has no clock and no network: its driver gives
// it one input at a time, and delivers the messages that come out.
part node/elections, node/replication, node/reads

import ./checks { Check, CheckId, Checks, Grant, Ticket }
import ./entries { Entry, Position, Registration, Term, position_at }
import ./lookups { Batch, Lookup, Lookups, copies_in }
import ./messages { Append, Body, Message }
import ./probe_list { ProbeList, Targets }
import ./probing { follows_list, has_probes, is_probing, probes_enough, reports_list }
import ./quorum { NodeId, Quorum, is_majority }
import ./replica { Replica }
import ./rules { Step, answers_to, is_allowed, spares_commits }
import ./traffic { are_counted_with }

pub type Node {
  pub readonly id: NodeId,
  pub readonly cluster_size: Size,
  pub readonly term: Term = 0,
  pub readonly voted_for: NodeId? = none,
  pub readonly role: Role = :follower(none),
  pub readonly replica: Replica = Replica(),
  pub readonly lookups: Lookups = Lookups(),
}
  claim @role is :follower(_) or @term > 0
  claim if @role is :candidate(votes) { votes.has_agreed.size == @cluster_size }
  claim if @role is :leader(leadership) {
    leadership.progress.size == @cluster_size and leadership.checks.requested.size == @cluster_size
  }

pub type Role = follower(Following?) | candidate(votes: Quorum) | leader(Leadership)

// A follower has one request for a check out at a time, and later lookups share its next one.
pub data Following { leader: NodeId, request: Request? = none }

pub data Request { through: Ticket, is_overdue: Bool = false }

pub data Leadership {
  progress: List<Progress>,
  checks: Checks,
  check_at_heartbeat: Size = 0,  // the last check that a heartbeat found running
}

// What a leader has sent to one node, and how much of its log that node is known to hold.
pub data Progress {
  sent: Size,
  commit_sent: Size = 0,
  matched: Size = 0,
  attempt: Size = 0,  // how often the leader has gone back to send entries again
}

pub type Input =
  | receive(Message)
  | election_timeout
  | heartbeat  // a regular tick, for repeating whatever may have been lost
  | register(Registration)
  | look_up(service: Text)
  | apply  // applies the committed entries to the directory
  | flush  // ends a burst of inputs, so that work which has gathered goes out together
  | crash  // leaves the node as it will be when it restarts

// What a node tells its clients and anyone who's watching.
pub type Event =
  | campaigned(Term)
  | elected(Term)
  | established(Position)  // a leader's first commit in its own term
  | deposed(Term)
  | accepted(Position, Registration)
  | acknowledged(Position, Registration)
  | refused(Registration)
  | asked(Lookup)
  | check_started(CheckId, index: Size, is_list_too_short: Bool)
  | check_confirmed(CheckId, majority: List<NodeId>)
  | answered(Answer)
  | lost(Lookup)

// `address` is none if the service has never been registered.
pub data Answer { lookup: Lookup, address: Text?, grant: Grant, applied: Size }

pub data Output {
  messages: List<Message> = [],
  events: List<Event> = [],
  restarts_election_timer: Bool = false,
}

pub fn Node.new(id: NodeId, cluster_size: Size) -> Node { Node { id, cluster_size } }

// The probe list belongs to the whole cluster, so the driver keeps it, and no crash can lose it.
pub fn Node.handle(edit self, input: Input, probe_list: ProbeList) -> Output {
  // No correct leader asks a node to overwrite a committed entry, and its driver has to show that.
  proved require if input is :receive(message) { spares_commits(self, message) }

  // Whatever else it's given, a node does only what src/rules.stet allows.
  claim is_allowed(Step { before: old self, input, after: self, output: result })

  // Lookups and checks add nothing to the log. Only a registration, a winning vote or an append
  // can.
  claim @replica.log == old @replica.log
    or input is :register(_)
    or (input is :receive(message) and message.body is :vote | :append(_))

  // A lookup's messages wait for a flush, so that a burst can share them.
  claim if input is :look_up(_) { result.messages.is_empty() }

  // A leader answers nothing until it has committed an entry in its own term.
  claim if @role is :leader(_) and result.events.any(event => event is :answered(_)) {
    @replica.committed > 0 and @replica.log[@replica.committed - 1].term == @term
  }

  // A leader says that it steps down just when it does, except that it crashes without a word.
  claim if input is :crash {
    result.messages.is_empty() and every event in result.events { event is :lost(_) }
  } else {
    reports_stepping_down(old self, self, result)
  }

  // No reply's cost moves from the lookups to the log, or back, or from one check to another.
  claim if input is :receive(message) { are_counted_with(message, result.messages) }

  // A check's probes follow the list, both when it starts and when they're sent again.
  claim if is_probing(result) { follows_list(self, probe_list, result.messages) }

  // A check that starts says that the list is set aside just when it is.
  claim reports_list(self, probe_list, result.events)

  // No list strands a lookup by having its check ask too few nodes.
  claim if is_probing(result) { probes_enough(self, result.messages) } by {
    probing.following_is_enough(self, probe_list, result.messages)
  }

  match input {
    :receive(message) => @receive(message)
    :election_timeout => @campaign()
    :heartbeat => @heartbeat(probe_list)
    :register(registration) => @register(registration)
    :look_up(service) => @look_up(service)
    :apply => @apply()
    :flush => @flush(probe_list)
    :crash => @crash()
  }
}

// The node keeps its term, its vote, its log and its count of lookups, and forgets all else.
fn Node.crash(edit self) -> Output {
  claim is_allowed(Step { before: old self, input: :crash, after: self, output: result })
  claim @term == old @term and @voted_for == old @voted_for and @replica.log == old @replica.log
  claim @role is :follower(none)

  @role = :follower(none)
  @replica.crash()
  Output { events: @lookups.crash().map(lookup => Event.lost(lookup)) }
}

fn Node.heartbeat(edit self, probe_list: ProbeList) -> Output {
  claim is_allowed(Step { before: old self, input: :heartbeat, after: self, output: result })
  claim if is_probing(result) { follows_list(self, probe_list, result.messages) }

  var output = Output {}
  @replicate(is_heartbeat: true, edit output)
  @repeat_probes(probe_list, edit output)
  @expire_request()
  output
}

fn Node.flush(edit self, probe_list: ProbeList) -> Output {
  claim is_allowed(Step { before: old self, input: :flush, after: self, output: result })
  claim if is_probing(result) { follows_list(self, probe_list, result.messages) }

  var output = Output {}
  @replicate(is_heartbeat: false, edit output)
  @request_check(edit output)
  if @may_start_check() { @start_check(probe_list, edit output) }
  @answer_lookups(edit output)
  output
}

fn Node.receive(edit self, message: Message) -> Output {
  proved require spares_commits(self, message)
  claim is_allowed(Step { before: old self, input: :receive(message), after: self, output: result })
  claim are_counted_with(message, result.messages)
  claim reports_stepping_down(old self, self, result)

  var output = Output {}
  if message.term < @term {
    @turn_down(message, edit output)
    return output
  }

  if message.term > @term { @enter_term(message.term, edit output) }
  spec entered = self
  @react(message, edit output)

  // The reaction was allowed from the new term, so the whole step is allowed from the old one.
  proof if message.term > old @term {
    allowed_from_older_term(old self, Step {
      before: entered,
      input: :receive(message),
      after: self,
      output,
    })
  }

  output
}

// The reply bears this node's term, which tells an old leader to step down.
fn Node.turn_down(self, message: Message, edit output: Output) {
  match message.body {
    :append(_) => @send(message.from, :outdated, edit output)
    :probe(number) =>
      @send(message.from, :rejection(CheckId { term: message.term, number }), edit output)
    else => {}
  }
}

// What a node may do just after entering a term, it may do in the step that enters it.
proof fn allowed_from_older_term(older: Node, step: Step) {
  spec entered = step.before

  require is_allowed(step), older.term < entered.term, entered.role is :follower(_)
  require older.id == entered.id, older.cluster_size == entered.cluster_size
  require identical(older.replica, entered.replica), identical(older.lookups, entered.lookups)
  require every event in step.output.events { event is not :answered(_) }

  claim is_allowed(Step { ..step, before: older })
}

fn Node.react(edit self, message: Message, edit output: Output) {
  proved require message.term == @term, is_quiet(output), spares_commits(self, message)
  claim is_allowed(Step { before: old self, input: :receive(message), after: self, output })
  claim @term == old @term
  claim are_counted_with(message, output.messages)
  claim deposes_no_more(old output, output)
  claim every event in output.events { event is not :answered(_) }

  match message.body {
    :vote_request(last) => @consider_candidate(message.from, last, edit output)
    :vote => @count_vote(message.from, edit output)
    :append(append) => @accept_entries(message.from, append, edit output)
    :appended(through) => @count_replica(message.from, through, edit output)
    :mismatch(attempt, committed) => @rewind(message.from, attempt, committed)
    :outdated | :rejection(_) => {}
    :check_request(through) => @note_request(message.from, through, edit output)
    :probe(number) => @confirm(message.from, number, edit output)
    :confirmation(number) => @count_confirmation(message.from, number, edit output)
    :grant(grant) => @accept_grant(grant)
  }
}

fn Node.send(self, to: NodeId, take body: Body, edit output: Output) {
  output.messages.push(Message { from: @id, to, term: @term, body })
}

fn Node.broadcast(self, body: Body, edit output: Output) {
  claim every message in output.messages {
    (old output.messages).has(message)
      or (message.from == @id and message.term == @term and message.body == body)
  }

  for to in 0..@cluster_size { @send(to, body, edit output) }
}

spec fn reports_stepping_down(before: Node, after: Node, output: Output) -> Bool {
  every term: Term {
    output.events.has(:deposed(term))
      == (rules.leads(before) and not rules.leads(after) and term == before.term)
  }
}

spec fn deposes_no_more(before: Output, after: Output) -> Bool {
  every term: Term {
    after.events.has(:deposed(term)) == before.events.has(:deposed(term))
  }
}

spec fn is_quiet(output: Output) -> Bool {
  output.messages.is_empty() and every event in output.events { event is :deposed(_) }
}

// The step in which a node handles a message of its own term.
spec fn reaction(before: Node, from: NodeId, body: Body, after: Node, output: Output) -> Step {
  message = Message { from, to: before.id, term: before.term, body }
  Step { before, input: :receive(message), after, output }
}
