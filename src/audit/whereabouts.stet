// Checks that each client is served by the region that it's in. It goes by the moves that were
// asked for, and not by where a client says that it is.
import /src/layout { Place }
import /src/messages { ClientId, Operation }
import /src/versions { Region }
import ./violation { Violation }

pub type Whereabouts { by_client: List<Region> }

pub fn Whereabouts.new(client_regions: [Region]) -> Whereabouts {
  Whereabouts { by_client: copy client_regions }
}

pub fn Whereabouts.on_start(edit self, client: ClientId, operation: Operation) {
  if operation is :move(to) { @by_client[client] = to }
}

// The client has taken a reply from this shard as its answer.
pub fn Whereabouts.check_reply(self, client: ClientId, from: Place) {
  if from.region != @by_client[client] { fail Violation.wrong_region }
}
