import random

fn random_places(edit rng: random.Rng, count: Size) -> List<Place> {
  List.filled_by(count, _ => vec2(F64(rng.below(30)), F64(rng.below(30))))
}

test "spots that are only stretched, sheared and shifted stay where they are" (seed: u32) {
  var rng = random.new(seed)
  places = random_places(edit rng, 80)
  spots = places.map(place => vec2(3.0 * place.x + place.y + 7.0, place.y - place.x / 2.0))
  for i, spot in smooth(places, spots, 1.0) { expect (spot - spots[i]).length() < 1e-9 }
}

test "rounding is mostly taken out" (seed: u32) {
  var rng = random.new(seed)
  places = List.filled_by(100, _ => vec2(rng.float(), rng.float()).scale(10.0))
  rounded = places.map(place => place.map(value => value.round()))
  var before = 0.0, after = 0.0
  for i, spot in smooth(places, rounded, 1.0) {
    before += (rounded[i] - places[i]).length_squared()
    after += (spot - places[i]).length_squared()
  }

  expect after < before / 2.0
}

test "no spot moves beyond its reach" (seed: u32, count: u8) {
  var rng = random.new(seed)
  places = random_places(edit rng, count)
  spots = random_places(edit rng, count)
  for i, spot in smooth(places, spots, 2.0) { expect (spot - spots[i]).length() < 2.0 + 1e-9 }
}

test "places that coincide or are in a line keep their spots" {
  var rng = random.new(1)
  spots = random_places(edit rng, 40)
  twins = List.filled_by(40, i => spots[i / 2])
  line = List.filled_by(40, i => vec2(F64(i), F64(3 * i)))
  expect smooth(twins, spots, 1.0) == spots
  expect smooth(line, spots, 1.0) == spots
}

test "the nearest places are the first of a sort by distance" (seed: u32) {
  var rng = random.new(seed)
  places = random_places(edit rng, 30)
  order = List.filled_by(30, i => i).sorted_by(i => (places[i] - places[9]).length_squared())
  expect nearest(places, places[9], 7) == order[..7]
}
