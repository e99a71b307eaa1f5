// Every shard and client, and the messages in flight between them. The caller decides what happens
// next and what each clock says, so it can lose, repeat and delay any message, and crash any shard.
import ./client { Client }
import ./guarantees { follows_all, keeps_to_the_line, shows_every_cause, was_written }
import ./invariants/knowledge {
  a_reply_holds_genuine_versions, client_is_true, envelope_is_true, is_well_formed, shard_is_true,
}
import ./invariants/readings {
  a_client_saw_real_writes, a_reading_is_consistent, a_reading_keeps_to_the_line,
}
import ./invariants/sessions { envelope_fits, shard_fits }
import ./layout { Layout, Place }
import ./messages { ClientId, Envelope, Hold, Operation, Outcome, answers, versions_in }
import ./shard { Shard }
import ./versions { Region, Time, Version }

// Envelopes are numbered from 0 as they're sent.
pub type EnvelopeId = Int

pub data Finished { client: ClientId, outcome: Outcome }

pub type Cluster {
  pub readonly layout: Layout,
  pub readonly shards: Map<Place, Shard>,
  pub readonly clients: List<Client>,
  pub readonly in_flight: Map<EnvelopeId, Envelope> = Map(),
  pub readonly sent_count: Int = 0,
}
  // No stable line ever moves backward.
  claim every method {
    every place, shard in old @shards {
      @shards.get(place) is some(after) and after.line >= shard.line
    }
  }
  // A write that has been accepted stays accepted, so no step can disown one that it has lost.
  claim every method {
    every write: Version {
      if was_written(old self, write) { was_written(self, write) }
    }
  }
  // Nothing is struck from what a client has observed.
  claim every method {
    every id, client in old @clients {
      @clients.get(id) is some(after)
        and every version in client.observed { after.observed.has(version) }
    }
  }
  // The rest are the invariants that guarantees.stet relies on.
  claim every place: Place { @shards.has(place) == @layout.has(place) }
  claim every place, shard in @shards { shard.place == place and shard.layout == @layout }
  claim every id, client in @clients {
    client.id == id and client.layout == @layout and client.region < @layout.regions
  }
  claim every client in @clients {
    every version in client.observed { client.seen.shows(version, client.region) }
  }
  claim every client in @clients {
    every _, shard in @shards { shard_fits(shard, client) }
  }
  claim every client in @clients {
    every _, envelope in @in_flight { envelope_fits(envelope, client) }
  }
  claim every _, envelope in @in_flight { is_well_formed(envelope, @layout) }
  claim every _, subject in @shards {
    every _, shard in @shards { shard_is_true(shard, subject) }
  }
  claim every _, subject in @shards {
    every client in @clients { client_is_true(client, subject) }
  }
  claim every _, subject in @shards {
    every _, envelope in @in_flight { envelope_is_true(envelope, subject) }
  }

// There's one client for each of `client_regions`, and its id is its position there.
pub fn Cluster.new(layout: Layout, client_regions: [Region]) -> Cluster {
  require every region in client_regions { region < layout.regions }

  var shards = Map<Place, Shard>()
  for place in layout.places() {
    invariant every at, shard in shards {
      shard.place == at and shard.layout == layout and shard.is_blank()
    }

    shards[place] = Shard.new(layout, place)
  }

  clients = List.filled_by(client_regions.size, id => Client.new(id, layout, client_regions[id]))
  Cluster { layout, shards, clients }
}

// The client must be idle.
pub fn Cluster.start(edit self, client: ClientId, operation: Operation, hold: Hold = :never_held) {
  require if operation is :move(to) { to < @layout.regions }

  @clients[client].start(operation, hold)
  @send_request(client)
}

// The client must be holding a read.
pub fn Cluster.release(edit self, client: ClientId) {
  @clients[client].release()
  @send_request(client)
}

// Sends the client's request again, if it's still waiting.
pub fn Cluster.send_request(edit self, client: ClientId) {
  post(edit @in_flight, edit @sent_count, @clients[client].requests())
}

pub fn Cluster.tick(edit self, place: Place, now: Time) {
  sent = @shards[place].tick(now)
  post(edit @in_flight, edit @sent_count, sent)
}

// Wipes what the shard holds in memory. While it's down, the caller just leaves it alone.
pub fn Cluster.crash(edit self, place: Place) { @shards[place].restart() }

// `now` is the time on the receiver's clock. The envelope stays in flight until it's discarded, so
// it can be delivered again.
pub fn Cluster.deliver(edit self, id: EnvelopeId, now: Time) -> Finished? {
  // A read never shows an effect without its cause.
  claim if result?.outcome is some(:read(reading)) { shows_every_cause(old self, reading.records) }

  // A read shows no remote write above its line, which a shard of its region has really reached.
  claim if result is some(done) and done.outcome is :read(reading) {
    keeps_to_the_line(old self, reading, (old @clients)[done.client].region)
  }

  // A read reflects, and a write is recorded as depending on, all that its client has observed.
  claim if result is some(done) {
    follows_all(done.outcome, (old @clients)[done.client].observed)
  }

  // What a client is handed counts as observed from then on.
  claim if result is some(done) {
    every version in versions_in(done.outcome) { @clients[done.client].observed.has(version) }
  }

  // A write is confirmed only if a shard has accepted it.
  claim if result?.outcome is some(:written(write)) { was_written(self, write) }

  // The outcome is for the operation that the client asked for, and has every record requested.
  claim if result is some(done) {
    client = (old @clients)[done.client]
    client.pending is some(operation)
      and answers(done.outcome, operation, client.seen, client.region)
  }

  // A client is served by the region that it's in, or is moving to.
  claim if result is some(done) {
    (old @in_flight)[id] is :reply(from, _, _) and from.region == (old @clients)[done.client].region
  }

  proof a_reading_is_consistent(self, id)
  proof a_reading_keeps_to_the_line(self, id)
  proof a_client_saw_real_writes(self)
  envelope = @in_flight[id]
  proof a_reply_holds_genuine_versions(envelope)
  sent = match envelope {
    :message(from, to, message) => @shards[to].on_message(from, message)
    :request(to, request) => @shards[to].on_request(request, now)
    :reply(_, client, reply) => {
      outcome = try @clients[client].on_reply(reply)
      proof a_client_saw_real_writes(self)
      prove if outcome is :written(write) { @clients[client].observed.has(write) }
      return Finished { client, outcome }
    }
  }

  post(edit @in_flight, edit @sent_count, sent)
  none
}

pub fn Cluster.discard(edit self, id: EnvelopeId) { _ = @in_flight.swap_remove(id) }

fn post(edit in_flight: Map<EnvelopeId, Envelope>, edit sent_count: Int, envelopes: [Envelope]) {
  claim every id, envelope in in_flight {
    (old in_flight).get(id) == envelope or envelopes.has(envelope)
  }

  for envelope in envelopes {
    in_flight[sent_count] = envelope
    sent_count += 1
  }
}
