// What nodes say to each other. A node also votes for itself by message, so that its own voice is
// counted by the same code as the others'.
import ./entries { Position, Term }
import ./quorum { NodeId }

pub data Message { from: NodeId, to: NodeId, term: Term, body: Body }

pub type Body = vote_request(last: Position) | vote
