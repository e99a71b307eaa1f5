// What things are called on the command line and in the output. Region B's shard 2 is B2.
import /src/layout { Layout, Place }
import /src/messages { ClientId }
import /src/versions { Region }

// A to Z, and then AA, AB and so on.
pub fn region_name(region: Region) -> Text {
  letter = "{Char(u8(65 + region % 26))}"
  if region < 26 { letter } else { region_name(region / 26 - 1) + letter }
}

pub fn shard_name(place: Place) -> Text { "{region_name(place.region)}{place.shard}" }

pub fn client_name(client: ClientId) -> Text { "u{client}" }

// Case is ignored.
pub fn region_named(name: Str, layout: Layout) -> Region? {
  wanted = name.upper_ascii()
  for region in 0..layout.regions {
    if region_name(region) == wanted { return region }
  }

  none
}

// The shard with this name, or all the shards of the region with this name. Case is ignored.
pub fn shards_named(name: Str, layout: Layout) -> List<Place> {
  wanted = name.upper_ascii()
  layout.places()
    .filter(place => shard_name(place) == wanted or region_name(place.region) == wanted)
}

expect [0, 25, 26, 27, 702].map(region => region_name(region)) == ["A", "Z", "AA", "AB", "AAA"]
expect region_named("aB", Layout { regions: 28, shards: 2 }) == 27
expect region_named(each("", "C", "B1"), Layout { regions: 2, shards: 2 }) is none
expect shards_named("b1", Layout { regions: 2, shards: 2 }) == [Place { region: 1, shard: 1 }]
expect shards_named("B", Layout { regions: 2, shards: 2 }).size == 2
expect shards_named(each("", "C", "B2", "1"), Layout { regions: 2, shards: 2 }).is_empty()
