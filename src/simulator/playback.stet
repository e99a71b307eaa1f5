// Follows a script as it runs. A client's serial number counts the operations that it has started,
// so it also says how far through its steps that client has got.
import /src/client { Client }
import /src/cluster { Cluster }
import /src/messages { Operation }
import /src/versions { Region }
import ./entries { Answer, FinishedStep }
import ./script { Script, StepId, stored_value }

// What a client is to do next. If it has an `until`, it's a read to hold until that time.
pub data Task { operation: Operation, until: Duration? = none }

pub type Playback {
  pub readonly script: Script,
  pub readonly steps_left: Size,
  pub readonly last_step_finished: Duration = 0s,
}

pub fn Playback.new(script: Script) -> Playback {
  Playback { script, steps_left: script.steps.size }
}

// The time of an idle client's next step, if it has one left.
pub fn Playback.next_time(self, client: Client) -> Duration? {
  @script.steps[try @script.next_step(client.id, client.serial)].time
}

pub fn Playback.next_task(self, client: Client) -> Task? {
  id = try @script.next_step(client.id, client.serial)
  match @script.steps[id].action {
    :write(_, key, value) => Task { operation: :write(key, stored_value(value, id)) }
    :read(_, keys, until) => Task { operation: :read(keys), until }
    :move(_, _, to) => Task { operation: :move(to) }
    :kept(_) => panic("a kept step has no client")
  }
}

// The client's latest step must be a move.
pub fn Playback.region_left_by(self, client: Client) -> Region {
  action = @script.steps[@latest_step(client)].action
  :move(_, from, _) = action else panic("the step isn't a move")
  from
}

pub fn Playback.finish_task(
  edit self,
  client: Client,
  take answer: Answer,
  now: Duration,
) -> FinishedStep {
  @finish_step(@latest_step(client), answer, now)
}

// Runs a `kept` step, which finishes at once. A shard that's down still has its disk.
pub fn Playback.list_kept(edit self, id: StepId, cluster: Cluster, now: Duration) -> FinishedStep {
  :kept(key) = @script.steps[id].action else panic("the step isn't a kept")
  by_region = List.filled_by(cluster.layout.regions, region => {
    cluster.shards[cluster.layout.home_of(key, region)].store.versions_of(key)
  })

  @finish_step(id, :kept(key, by_region), now)
}

fn Playback.latest_step(self, client: Client) -> StepId {
  @script.clients[client.id].steps[client.serial - 1]
}

fn Playback.finish_step(edit self, id: StepId, take answer: Answer, now: Duration) -> FinishedStep {
  @steps_left -= 1
  @last_step_finished = now
  FinishedStep { id, time: @script.steps[id].time, answer }
}
