// Where things are. Every region has the same number of shards, and splits the keys the same way.
import ./versions { Key, Region }

pub type Count = Int where 1 <= it <= 1 << 56  // Any Size but 0.

pub data Layout { regions: Count, shards: Count }

// One shard of one region.
pub data Place { region: Region, shard: Size }

pub fn Layout.has(self, place: Place) -> Bool { place.region < @regions and place.shard < @shards }

pub fn Layout.places(self) -> List<Place> {
  claim every place: Place { result.has(place) == @has(place) }

  var places = List<Place>()
  for region in 0..@regions {
    for shard in 0..@shards { places.push(Place { region, shard }) }
  }

  places
}

// The shard that holds the key in that region.
pub fn Layout.home_of(self, key: Key, region: Region) -> Place {
  claim result.region == region and result.shard < @shards

  Place { region, shard: key % @shards }
}

pub fn Layout.regions_other_than(self, region: Region) -> List<Region> {
  claim every other: Region { result.has(other) == (other < @regions and other != region) }

  var others = List<Region>()
  for other in 0..@regions {
    if other != region { others.push(other) }
  }

  others
}

expect Layout { regions: 3, shards: 4 }.home_of(6, 1) == Place { region: 1, shard: 2 }
expect Layout { regions: 3, shards: 4 }.regions_other_than(1) == [0, 2]
