// What nodes say to each other. A candidate or a leader also sends its requests to itself, so that
// its own voice is counted by the same code as the others'.
import ./checks { CheckId, Grant, Ticket }
import ./entries { Entry, Position, Term }
import ./quorum { NodeId }

pub data Message { from: NodeId, to: NodeId, term: Term, body: Body }

pub type Body =
  | vote_request(last: Position)
  | vote
  | append(Append)
  | appended(through: Size)                   // the sender's log matches the leader's this far
  | mismatch(attempt: Size, committed: Size)  // an append didn't fit, but one from here will
  | outdated                                  // an append came from a term that's over
  | check_request(through: Ticket)            // a follower wants to borrow the next check
  | probe(check: Size)                        // do I still lead?
  | confirmation(check: Size)
  | rejection(CheckId)  // a probe came from a term that's over
  | grant(Grant)

// A mismatch repeats `attempt`, so that the leader can tell whether it has already started again.
pub data Append { after: Position, entries: List<Entry>, committed: Size, attempt: Size }
