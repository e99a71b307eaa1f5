// Decides what a run's clients do, and what's told of it. They're either drawn or scripted, and all
// that differs between those two kinds of run is here, so the simulation needn't know which it has.
import random
import /src/audit/audited { Audited }
import /src/audit/history { History }
import /src/client { Client }
import /src/cluster { Cluster }
import /src/layout { Count }
import /src/messages { ClientId, Outcome }
import /src/store { Record }
import /src/versions { Region, Snapshot }
import ./entries { Answer, Entry, Read, Withheld }
import ./names { client_name }
import ./playback { Playback, Task }
import ./script { Script, StepId }
import ./workload { Workload, think_time }

pub type Clients = drawn(Workload) | scripted(Script)

// The same, during a run.
pub type Driver = drawn(Workload, stop_at: Duration) | scripted(Playback)

pub fn Driver.new(clients: Clients, duration: Duration) -> Driver {
  match clients {
    :drawn(workload) => :drawn(workload, duration)
    :scripted(script) => :scripted(Playback.new(script))
  }
}

// Where each client begins, by its id.
pub fn Driver.client_regions(self, regions: Count) -> List<Region> {
  match self {
    :drawn(workload, _) => workload.client_regions(regions)
    :scripted(playback) => playback.script.clients.map(client => client.first_region)
  }
}

// How long an idle client waits before its next task. It's none once the client has no steps left.
pub fn Driver.pause(self, client: Client, now: Duration, edit rng: random.Rng) -> Duration? {
  match self {
    :drawn(_, _) => think_time(edit rng)
    :scripted(playback) => playback.next_time(client).map(time => max(time - now, 0s))
  }
}

pub fn Driver.next_task(self, client: Client, now: Duration, edit rng: random.Rng) -> Task? {
  match self {
    :drawn(_, stop_at) if now >= stop_at => none
    :drawn(workload, _) => Task { operation: workload.next_operation(client, edit rng) }
    :scripted(playback) => playback.next_task(client)
  }
}

// What came of the task that the client has just finished.
pub fn Driver.answer(self, client: Client, take outcome: Outcome, audited: Audited) -> Answer {
  by = @name_of(client.id)
  region = client.region
  match take outcome {
    :written(version) => :wrote(by, version)
    :read(reading) => {
      newest = newest_records(audited.cluster, region, reading.records)
      withheld = @choose_withheld(audited.history, newest)
      began_again = audited.holds.began_again(client.id)
      :read(Read { by, region, reading, withheld, began_again })
    }
    :moved(_) => {
      :scripted(playback) = self else panic("drawn clients don't move")
      :moved(by, playback.region_left_by(client), region)
    }
  }
}

// Every step of a script is told, but of what drawn clients do, only the reads are.
pub fn Driver.finish_task(edit self, client: Client, take answer: Answer, now: Duration) -> Entry? {
  match edit self {
    :drawn(_, _) => if take answer is :read(read) { :read(read) } else { none }
    :scripted(playback) => :step(playback.finish_task(client, answer, now))
  }
}

pub fn Driver.kept_steps(self) -> List<(StepId, Duration)> {
  if self is :scripted(playback) { playback.script.kept_steps() } else { [] }
}

pub fn Driver.list_kept(edit self, id: StepId, cluster: Cluster, now: Duration) -> Entry {
  :scripted(playback) = edit self else panic("only a script has steps")
  :step(playback.list_kept(id, cluster, now))
}

pub fn Driver.has_steps_left(self) -> Bool {
  self is :scripted(playback) and playback.steps_left > 0
}

pub fn Driver.last_step_finished(self) -> Duration {
  if self is :scripted(playback) { playback.last_step_finished } else { 0s }
}

fn Driver.name_of(self, client: ClientId) -> Text {
  match self {
    :drawn(_, _) => client_name(client)
    :scripted(playback) => playback.script.clients[client].name
  }
}

// A drawn read's row is only an example, so it takes the first such write in the order that the
// records were fetched. A script's rows are compared from run to run, so its choice mustn't depend
// on that order. It pays for a sort by record, and for a search for the cause.
fn Driver.choose_withheld(self, history: History, newest: [Record]) -> Withheld? {
  match self {
    :drawn(_, _) => Withheld { write: try history.effect_without_cause(newest) }
    :scripted(_) => {
      broken = try history.broken_dependency(newest)
      Withheld { write: broken.effect, cause: broken.cause }
    }
  }
}

// The same records as they would be read with no line at all.
fn newest_records(cluster: Cluster, region: Region, records: [Record]) -> List<Record> {
  everything = Snapshot { local: Int.max_value(), line: Int.max_value() }
  records.map(record => {
    shard = cluster.shards[cluster.layout.home_of(record.key, region)]
    shard.store.read(record.key, everything) else panic("no horizon is that late")
  })
}
