// What the clients do. Each mixes reads and writes, so its writes depend on other regions' writes.
import random
import /src/client { Client }
import /src/layout { Count }
import /src/messages { Operation }
import /src/versions { Key, Region }
import ./names { client_name }

pub data Workload { clients_per_region: Size, keys: Count, keys_per_read: Count }

// Each client's region, by its id.
pub fn Workload.client_regions(self, regions: Count) -> List<Region> {
  List.filled_by(regions * @clients_per_region, id => id / @clients_per_region)
}

// A write's value names its client and its serial number, so no two are the same.
pub fn Workload.next_operation(self, client: Client, edit rng: random.Rng) -> Operation {
  if rng.chance(0.5) {
    return :write(rng.below(@keys), "{client_name(client.id)}#{client.serial + 1}")
  }

  var keys = Set<Key>()
  while keys.size < min(@keys_per_read, @keys) { _ = keys.add(rng.below(@keys)) }
  :read(keys.keys())
}

pub fn think_time(edit rng: random.Rng) -> Duration { rng.between(10_000, 50_000) * 1us }
