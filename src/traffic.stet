// Counts the messages that nodes have sent to other nodes, whether or not they arrived.
import ./checks { CheckId }
import ./messages { Message }

pub data Traffic {
  by_check: Map<CheckId, Int> = Map(),  // probes and their replies
  for_followers: Int = 0,               // requests and grants
  for_log: Int = 0,                     // elections, entries and heartbeats
}

pub fn Traffic.add(edit self, messages: [Message]) {
  claim every purpose: Purpose {
    @total(purpose) == (old self).total(purpose) + count_for(purpose, messages)
  }

  for message in messages { @count(message) }
}

fn Traffic.count(edit self, message: Message) {
  claim every purpose: Purpose {
    @total(purpose) == (old self).total(purpose) + Int(serves(message, purpose))
  }

  if message.to == message.from { return }
  match message.body {
    :probe(number) | :confirmation(number) =>
      @by_check.get_or_insert(CheckId { term: message.term, number }, 0) += 1
    :rejection(check) => @by_check.get_or_insert(check, 0) += 1
    :check_request(_) | :grant(_) => @for_followers += 1
    :vote_request(_) | :vote | :append(_) | :appended(_) | :mismatch(_, _) | :outdated =>
      @for_log += 1
  }
}

pub type Purpose = checking(CheckId) | borrowing | logging

// Whether the totals are exactly those of these messages.
pub spec fn Traffic.counts(self, sent: [Message]) -> Bool {
  every purpose: Purpose { @total(purpose) == count_for(purpose, sent) }
}

pub spec fn Traffic.total(self, purpose: Purpose) -> Int {
  match purpose {
    :checking(check) => @by_check.get(check) else 0
    :borrowing => @for_followers
    :logging => @for_log
  }
}

pub spec fn count_for(purpose: Purpose, messages: [Message]) -> Int {
  messages.count(message => serves(message, purpose))
}

// A node's messages to itself are free.
spec fn serves(message: Message, purpose: Purpose) -> Bool {
  message.from != message.to and purpose_of(message) == purpose
}

spec fn purpose_of(message: Message) -> Purpose {
  match message.body {
    :probe(number) | :confirmation(number) => :checking(CheckId { term: message.term, number })
    :rejection(check) => :checking(check)
    :check_request(_) | :grant(_) => :borrowing
    else => :logging
  }
}

// A reply is counted with the message that caused it, except that a check may end in grants.
pub spec fn are_counted_with(cause: Message, replies: [Message]) -> Bool {
  every reply in replies {
    purpose_of(reply) == purpose_of(cause)
      or (purpose_of(cause) is :checking(_) and reply.body is :grant(_))
  }
}
