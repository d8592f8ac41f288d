// Checks the rules in NOTES.md against a run's events. It knows only the order that they came in,
// and calls none of the nodes' code.
import ./checks { CheckId, Ticket }
import ./entries { Position, Registration }
import ./node { Answer, Event }
import ./quorum { NodeId }
import ./simulation { Record }

// What was true when a lookup arrived.
type Arrival { step: Int, acknowledged_index: Int, seen_index: Int }

type Audit {
  cluster_size: Size,
  accepted: Map<Text, (Position, Text)> = Map(),  // by address, with the service
  acknowledged: Map<Text, Int> = Map(),           // the index of each service's latest registration
  seen: Map<Text, Int> = Map(),                   // the same, for those that an answer has given
  acknowledged_positions: Set<Position> = Set(),
  waiting: Map<(NodeId, Ticket), Arrival> = Map(),
  started: Map<CheckId, Int> = Map(),
  confirmed: Set<CheckId> = Set(),
  led_terms: Set<Int> = Set(),
  new_leaders: Set<NodeId> = Set(),
  shown: List<(Position, Registration)> = [],
}

pub data Findings {
  unanswered: Size,
  shown: List<(Position, Registration)>,  // what clients were told, which has to stay in the log
}

// Every registration in the run needs an address of its own.
pub fn audit(history: [Record], cluster_size: Size) -> Findings {
  var state = Audit { cluster_size }
  for step, record in history {
    match record.what {
      :event(id, event) => state.see(step, id, event)
      :crashed(id) => _ = state.new_leaders.swap_remove(id)
      :restarted(id, _, _) => expect not state.waiting.any(((node, _), _) => node == id)
      else => {}
    }
  }

  Findings { unanswered: state.waiting.size, shown: state.shown }
}

fn Audit.see(edit self, step: Int, id: NodeId, event: Event) {
  match event {
    :elected(term) => {
      expect @led_terms.add(term)
      @new_leaders.add(id)
    }
    :established(_) | :deposed(_) => _ = @new_leaders.swap_remove(id)
    :accepted(position, registration) =>
      @accepted[registration.address] = (position, registration.service)
    :acknowledged(position, registration) => {
      expect @acknowledged_positions.add(position)
      edit latest = @acknowledged.get_or_insert(registration.service, 0)
      latest = max(latest, position.index)
      @shown.push((position, registration))
    }
    :asked(lookup) => {
      acknowledged_index = @acknowledged.get(lookup.service) else 0
      seen_index = @seen.get(lookup.service) else 0
      @waiting[(id, lookup.ticket)] = Arrival { step, acknowledged_index, seen_index }
    }
    :check_started(check, _, _) => @started[check] = step
    :check_confirmed(check, majority) => {
      expect Set.of(majority).size * 2 > @cluster_size
      @confirmed.add(check)
    }
    :answered(answer) => @see_answer(id, answer)
    :lost(lookup) => expect @waiting.swap_remove((id, lookup.ticket)) is not none
    :campaigned(_) | :refused(_) => {}
  }
}

fn Audit.see_answer(edit self, id: NodeId, answer: Answer) {
  arrival = @waiting.swap_remove((id, answer.lookup.ticket)) else panic("answered twice")
  expect @started[answer.grant.check] > arrival.step
  expect @confirmed.has(answer.grant.check) and answer.applied >= answer.grant.index
  expect not @new_leaders.has(id)
  address = answer.address else {
    expect arrival.acknowledged_index == 0 and arrival.seen_index == 0
    return
  }

  (position, service) = @accepted[address]
  expect service == answer.lookup.service and position.index >= arrival.acknowledged_index
  expect position.index >= arrival.seen_index
  edit latest = @seen.get_or_insert(service, 0)
  latest = max(latest, position.index)
  @shown.push((position, Registration { service, address }))
}
