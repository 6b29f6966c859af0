// Groups one camera's pictures into sightings. A sighting is one visit by an animal, however many
// pictures it took.
import ./taxonomy { Lineages }

// A picture that counts, and what it shows.
pub data Frame { id: Text, taken_at: Moment, taxon: Text, is_identified: Bool }

// `frames` has its frames' positions among the camera's, in order.
pub data Sighting {
  taxon: Text,
  start: Moment,
  end: Moment,
  frames: List<Size>,
  is_doubtful: Bool = false,
}

// The sightings come in the order of their first frames.
pub fn group(frames: [Frame], lineages: Lineages, gap: Duration) -> List<Sighting> {
  require every at in 1..frames.size { frames[at - 1].taken_at <= frames[at].taken_at }

  // For each taxon, `latest` has the sighting that was last added to, of it or of one inside it.
  var sightings = List<Sighting>(), latest = Map<Text, Size>()
  for at, frame in frames {
    Frame { taken_at, taxon, .. } = frame
    joined = fitting(sightings, latest, frame, lineages, gap) else sightings.size
    if joined == sightings.size {
      sightings.push(Sighting { taxon, start: taken_at, end: taken_at, frames: [at] })
    } else {
      edit sighting = sightings[joined]
      if lineages.holders(taxon).has(sighting.taxon) { sighting.taxon = taxon }
      sighting.end = taken_at
      sighting.frames.push(at)
    }

    for holder in lineages.holders(sightings[joined].taxon) { latest[holder] = joined }
  }

  sightings
}

// The latest sighting that the frame fits. Of the sightings that ended within the gap, none is
// inside another. So either it fits some that are inside its own taxon, or just one, which is of a
// group that it's in. That takes one look at each level, however many animals are about.
fn fitting(
  sightings: [Sighting],
  latest: Map<Text, Size>,
  frame: Frame,
  lineages: Lineages,
  gap: Duration,
) -> Size? {
  for holder in lineages.holders(frame.taxon) {
    at = latest.get(holder) else continue
    is_related = holder == frame.taxon or holder == sightings[at].taxon
    if is_related and frame.taken_at - sightings[at].end <= gap { return at }
  }

  none
}

const burst = 60s

// A lone frame that no expert has seen, in a burst with a related animal, may just be misjudged.
pub fn mark_doubtful(edit sightings: List<Sighting>, frames: [Frame], lineages: Lineages) {
  var is_in_burst = List.filled(frames.size, false)
  var previous = Map<Text, Size>()  // the last frame so far in each top-level group
  for at, frame in frames {
    holders = lineages.holders(frame.taxon)
    top = holders[holders.size - 1]
    if previous.get(top) is some(before) and frame.taken_at - frames[before].taken_at <= burst {
      is_in_burst[before] = true
      is_in_burst[at] = true
    }

    previous[top] = at
  }

  for edit sighting in sightings {
    sighting.is_doubtful =
      sighting.frames is [only] and not frames[only].is_identified and is_in_burst[only]
  }
}
