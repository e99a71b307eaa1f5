// Delivers every message, for the tests of a cluster with or without its audit.
import ./audit/audited { Audited }
import ./audit/violation { Violation }
import ./cluster { Cluster, EnvelopeId, Finished }
import ./messages { Envelope }
import ./versions { Time }

pub trait Nodes {
  envelopes(self) -> read Map<EnvelopeId, Envelope>
  deliver(edit self, id: EnvelopeId, now: Time) -> Finished? fails Violation
  discard(edit self, id: EnvelopeId)
}

pub Cluster is Nodes {
  fn envelopes(self) -> read Map<EnvelopeId, Envelope> { @in_flight }
  fn deliver(edit self, id: EnvelopeId, now: Time) -> Finished? { @deliver(id, now) }
  fn discard(edit self, id: EnvelopeId) { @discard(id) }
}

pub Audited is Nodes {
  fn envelopes(self) -> read Map<EnvelopeId, Envelope> { @cluster.in_flight }
  fn deliver(edit self, id: EnvelopeId, now: Time) -> Finished? { @deliver(id, now) }
  fn discard(edit self, id: EnvelopeId) { @discard(id) }
}

// Delivers all that's in flight, and all that follows from it, but loses what `is_lost` picks.
pub fn flush(edit nodes: any Nodes, now: Time, is_lost: fn(Envelope) -> Bool) -> List<Finished> {
  var finished = List<Finished>()
  while nodes.envelopes().keys().min() is some(id) {
    if not is_lost(nodes.envelopes()[id]) and nodes.deliver(id, now) is some(done) {
      finished.push(done)
    }

    nodes.discard(id)
  }

  finished
}
