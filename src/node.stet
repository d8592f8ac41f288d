// One node of the directory, which follows Raft. It has no clock and no network: its driver gives
// it one input at a time, and delivers the messages that come out.
part node/elections

import ./entries { Entry, Position, Term }
import ./messages { Body, Message }
import ./quorum { NodeId, Quorum }
import ./replica { Replica }

pub type Node {
  pub readonly id: NodeId,
  pub readonly cluster_size: Size,
  pub readonly term: Term = 0,
  pub readonly voted_for: NodeId? = none,
  pub readonly role: Role = :follower(none),
  pub readonly replica: Replica = Replica(),
}

pub type Role = follower(leader: NodeId?) | candidate(votes: Quorum) | leader

pub type Input = receive(Message) | election_timeout

// What a node tells its clients and anyone who's watching.
pub type Event = campaigned(Term) | elected(Term) | deposed(Term)

pub data Output {
  messages: List<Message> = [],
  events: List<Event> = [],
  restarts_election_timer: Bool = false,
}

pub fn Node.new(id: NodeId, cluster_size: Size) -> Node { Node { id, cluster_size } }

pub fn Node.handle(edit self, input: Input) -> Output {
  var output = Output {}
  match input {
    :receive(message) => @receive(message, edit output)
    :election_timeout => @campaign(edit output)
  }

  output
}

fn Node.receive(edit self, message: Message, edit output: Output) {
  if message.term < @term { return }
  if message.term > @term { @enter_term(message.term, edit output) }
  match message.body {
    :vote_request(last) => @consider_candidate(message.from, last, edit output)
    :vote => @count_vote(message.from, edit output)
  }
}

fn Node.send(self, to: NodeId, take body: Body, edit output: Output) {
  output.messages.push(Message { from: @id, to, term: @term, body })
}
