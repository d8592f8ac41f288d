// One node of the directory, which follows Raft. It has no clock and no network: its driver gives
// it one input at a time, and delivers the messages that come out.
part node/elections, node/replication

import ./entries { Entry, Position, Registration, Term, position_at }
import ./messages { Append, Body, Message }
import ./quorum { NodeId, Quorum, is_majority }
import ./replica { Replica }

pub type Node {
  pub readonly id: NodeId,
  pub readonly cluster_size: Size,
  pub readonly term: Term = 0,
  pub readonly voted_for: NodeId? = none,
  pub readonly role: Role = :follower(none),
  pub readonly replica: Replica = Replica(),
}

pub type Role = follower(leader: NodeId?) | candidate(votes: Quorum) | leader(Leadership)

pub data Leadership { progress: List<Progress> }

// What a leader has sent to one node, and how much of its log that node is known to hold.
pub data Progress { sent: Size, commit_sent: Size = 0, matched: Size = 0 }

pub type Input =
  | receive(Message)
  | election_timeout
  | heartbeat  // a regular tick, for repeating whatever may have been lost
  | register(Registration)
  | apply  // applies the committed entries to the directory
  | flush  // ends a burst of inputs, so that work which has gathered goes out together

// What a node tells its clients and anyone who's watching.
pub type Event =
  | campaigned(Term)
  | elected(Term)
  | established(Position)  // a leader's first commit in its own term
  | deposed(Term)
  | accepted(Position, Registration)
  | acknowledged(Position, Registration)
  | refused(Registration)

pub data Output {
  messages: List<Message> = [],
  events: List<Event> = [],
  restarts_election_timer: Bool = false,
}

pub fn Node.new(id: NodeId, cluster_size: Size) -> Node { Node { id, cluster_size } }

pub fn Node.handle(edit self, input: Input) -> Output {
  var output = Output {}
  match input {
    :receive(message) => @receive(message, edit output)
    :election_timeout => @campaign(edit output)
    :heartbeat => @replicate(is_heartbeat: true, edit output)
    :register(registration) => @register(registration, edit output)
    :apply => @apply(edit output)
    :flush => @replicate(is_heartbeat: false, edit output)
  }

  output
}

fn Node.receive(edit self, message: Message, edit output: Output) {
  if message.term < @term {
    if message.body is :append(_) { @send(message.from, :outdated, edit output) }
    return
  }

  if message.term > @term { @enter_term(message.term, edit output) }
  match message.body {
    :vote_request(last) => @consider_candidate(message.from, last, edit output)
    :vote => @count_vote(message.from, edit output)
    :append(append) => @accept_entries(message.from, append, edit output)
    :appended(through) => @count_replica(message.from, through, edit output)
    :mismatch(committed) => @rewind(message.from, committed)
    :outdated => {}
  }
}

fn Node.send(self, to: NodeId, take body: Body, edit output: Output) {
  output.messages.push(Message { from: @id, to, term: @term, body })
}
