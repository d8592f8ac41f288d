// Counts the messages that nodes have sent to other nodes, whether or not they arrived.
import ./checks { CheckId }
import ./messages { Message }

pub data Traffic {
  by_check: Map<CheckId, Int> = Map(),  // probes and confirmations
  for_followers: Int = 0,               // requests and grants
  for_log: Int = 0,                     // elections, entries and heartbeats
}

pub fn Traffic.add(edit self, messages: [Message]) {
  claim every purpose: Purpose {
    @total(purpose) == (old self).total(purpose) + count_for(purpose, messages)
  }

  for message in messages { @count(message) }
}

fn Traffic.count(edit self, message: Message) {
  claim every purpose: Purpose {
    @total(purpose) == (old self).total(purpose) + Int(serves(message, purpose))
  }

  if message.to == message.from { return }
  match message.body {
    :probe(number) | :confirmation(number) =>
      @by_check.get_or_insert(CheckId { term: message.term, number }, 0) += 1
    :check_request(_) | :grant(_) => @for_followers += 1
    :vote_request(_) | :vote | :append(_) | :appended(_) | :mismatch(_) | :outdated => @for_log += 1
  }
}

pub type Purpose = checking(CheckId) | borrowing | logging

// Whether the totals are exactly those of these messages.
pub spec fn Traffic.counts(self, sent: [Message]) -> Bool {
  every purpose: Purpose { @total(purpose) == count_for(purpose, sent) }
}

pub spec fn Traffic.total(self, purpose: Purpose) -> Int {
  match purpose {
    :checking(check) => @by_check.get(check) else 0
    :borrowing => @for_followers
    :logging => @for_log
  }
}

pub spec fn count_for(purpose: Purpose, messages: [Message]) -> Int {
  messages.count(message => serves(message, purpose))
}

// A node's messages to itself are free.
spec fn serves(message: Message, purpose: Purpose) -> Bool {
  message.from != message.to and match message.body {
    :probe(number) | :confirmation(number) =>
      purpose == :checking(CheckId { term: message.term, number })
    :check_request(_) | :grant(_) => purpose is :borrowing
    else => purpose is :logging
  }
}
