// How often a volunteer does something, going by their known pictures and by what was assumed.

// What's assumed about a rate counts for as much as this many known pictures.
pub const assumption_strength = 2.0

// How often something happened on some known pictures. `hits` is the weight of those where it did.
pub data Rate { pictures: F64 = 0.0, weight: F64 = 0.0, hits: F64 = 0.0 }

pub fn Rate.add(edit self, other: Rate, part: F64 = 1.0) {
  @pictures += other.pictures * part
  @weight += other.weight * part
  @hits += other.hits * part
}

// What's assumed, corrected by the pictures.
pub fn Rate.estimate(self, assumed: F64, strength: F64 = assumption_strength) -> F64 {
  if @pictures == 0.0 { return assumed }
  min((strength * assumed * @weight + @pictures * @hits) / ((strength + @pictures) * @weight), 1.0)
}
