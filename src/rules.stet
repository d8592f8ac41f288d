// What a node may do in one step. `Node.handle` claims to obey these rules. They say only what
// src/safety.stet needs, and nothing about making progress.
part rules/elections, rules/replication, rules/reads

import ./checks { Check, CheckId, Grant }
import ./entries { Entry, Position, Registration, latest_address, term_at }
import ./lookups { Lookup }
import ./messages { Append, Body, Message }
import ./node { Answer, Event, Input, Node, Output }
import ./quorum { NodeId }
import ./replica { merged }

pub data Step { before: Node, input: Input, after: Node, output: Output }

pub spec fn is_allowed(step: Step) -> Bool {
  keeps_identity(step)
    and obeys_roles(step)
    and obeys_voting(step)
    and obeys_logging(step)
    and obeys_committing(step)
    and obeys_establishing(step)
    and obeys_matching(step)
    and obeys_requesting(step)
    and obeys_checking(step)
    and obeys_remembering(step)
    and obeys_granting(step)
    and obeys_asking(step)
    and obeys_waiting(step)
    and obeys_crashing(step)
    and (every message in step.output.messages { step.may_send(message) })
    and (every event in step.output.events { step.may_report(event) })
}

pub spec fn keeps_identity(step: Step) -> Bool {
  Step { before, after, .. } = step
  after.id == before.id and after.cluster_size == before.cluster_size and after.term >= before.term
}

// A crash leaves a follower with no commit position and no lookups. The rules for terms, votes,
// logs and tickets make no exception for it, so those are kept.
pub spec fn obeys_crashing(step: Step) -> Bool {
  if step.input is :crash {
    step.after.role is :follower(_)
      and (every event in step.output.events { event is :lost(_) })
      and step.after.replica.committed == 0
      and every lookup: Lookup { step.after.lookups.copies_of(lookup) == 0 }
  }
}

pub spec fn Step.may_send(self, message: Message) -> Bool {
  if message.from != @after.id or message.term != @after.term { return false }
  match message.body {
    :vote_request(last) => campaigns(@after) and ends_at(@after.replica.log, last)
    :vote => @after.voted_for == message.to
      and @heard_from(message.to) is some(:vote_request(last))
      and is_no_older(last.term, last.index, @before.replica.log)
    :append(append) => may_offer(@after, append)
    :appended(through) =>
      @accepted() is some(append) and through == append.after.index + append.entries.size
    :mismatch(_, _) | :outdated | :rejection(_) => true
    :check_request(through) => through <= @after.lookups.arrived
    :probe(number) => leads(@after) and number <= checks_started(@after)
    :confirmation(number) => @heard_from(message.to) == :probe(number)
    :grant(grant) => @may_grant(message.to, grant) or latest_grant(@before, message.to) == grant
  }
}

pub spec fn Step.may_report(self, event: Event) -> Bool {
  match event {
    :campaigned(term) => campaigns(@after) and term == @after.term and term > @before.term
    :elected(term) => leads(@after) and not leads(@before) and term == @after.term
    :deposed(_) => true  // No theorem needs this one, so `Node.handle` has its own claim.
    :established(position) => @establishes() and position == commit_position(@after)
    :accepted(position, registration) => @input == :register(registration)
      and position.index == @before.replica.log.size + 1
      and has_registration(@after.replica.log, position, registration)
    :refused(registration) => @input == :register(registration) and not leads(@after)
    :acknowledged(position, registration) => leads(@before)
      and position.term == @before.term
      and position.index <= @before.replica.committed
      and has_registration(@before.replica.log, position, registration)
    :asked(lookup) => @brings(lookup)
    :check_started(id, index, _) => @may_announce(id, index)
    :check_confirmed(id, majority) => @may_conclude(id, majority)
    :answered(answer) => may_answer(@before, answer)
    :lost(_) => @input is :crash
  }
}

// The message that the node took in, unless it was from an older term.
pub spec fn Step.received(self) -> Message? {
  if @input is :receive(message) and message.term == @after.term { message } else { none }
}

pub spec fn Step.heard_from(self, sender: Int) -> Body? {
  if @received() is some(message) and message.from == sender { message.body } else { none }
}

pub spec fn most_nodes(cluster_size: Int, agrees: fn(Int) -> Bool) -> Bool {
  2 * range_list(0, cluster_size).count(agrees) > cluster_size
}
