// The numbers from 0 up, shared out among some parts so that none is lost or repeated.

pub data Place { part: Size, index: Size }

// `places` says where each number is in `parts`.
pub type Partition { pub readonly parts: List<List<Size>>, pub readonly places: List<Place> }
  claim agree(@parts, @places)

// Returns none unless the parts have each number below `size` exactly once, and no other.
pub fn Partition.of(size: Size, take parts: List<List<Size>>) -> Partition? {
  claim if result is some(found) { found.places.size == size }

  var places = List.filled(size, Place { part: parts.size, index: 0 })
  for part, numbers in parts {
    for index, number in numbers {
      if number < size { places[number] = Place { part, index } }
    }
  }

  if agree(parts, places) { Partition { parts, places } } else { none }
}

fn agree(parts: [List<Size>], places: [Place]) -> Bool {
  (every number, place in places {
    place.part < parts.size
      and place.index < parts[place.part].size
      and parts[place.part][place.index] == number
  })
    and every part, numbers in parts {
      every index, number in numbers {
        number < places.size and places[number].part == part and places[number].index == index
      }
    }
}
