// Groups one camera's pictures into sightings. A sighting is one visit by an animal, however many
// pictures it took.
part proofs/sighting

import ./taxonomy { Lineages, Taxon, are_related, is_within }

// A picture that counts, and what it shows.
pub data Frame { id: Text, taken_at: Moment, taxon: Text, is_identified: Bool }

// `frames` has its frames' positions among the camera's, in order.
pub data Sighting {
  taxon: Text,
  start: Moment,
  end: Moment,
  frames: List<Size>,
  is_doubtful: Bool = false,
}

// The sightings come in the order of their first frames.
pub fn group(frames: [Frame], lineages: Lineages, gap: Duration) -> List<Sighting> {
  require gap >= 0s
  require every at in 1..frames.size { frames[at - 1].taken_at <= frames[at].taken_at }

  // Every frame is in exactly one sighting.
  claim every at in 0..frames.size { times_sighted(result, at) == 1 }
  claim every sighting in result { is_one_visit(sighting, frames, lineages.taxa, gap) }
  claim are_apart(result, lineages.taxa, gap)

  // For each taxon, `latest` has the sighting that was last added to, of it or of one inside it.
  var sightings = List<Sighting>(), latest = Map<Text, Size>()
  for at, frame in frames {
    invariant every each: Int {
      times_sighted(sightings, each) == if 0 <= each < at { 1 } else { 0 }
    }

    invariant every sighting in sightings { is_one_visit(sighting, frames, lineages.taxa, gap) }
    invariant every sighting in sightings {
      at > 0 and sighting.start <= sighting.end <= frames[at - 1].taken_at
    }

    // These two are why `fitting` misses nothing, though it only looks at the latest sightings.
    invariant are_apart(sightings, lineages.taxa, gap)
      and has_the_latest(latest, sightings, lineages.taxa)

    spec earlier = sightings
    spec latest_earlier = latest
    Frame { taken_at, taxon, .. } = frame
    proof taxonomy.is_within_itself(lineages.taxa, taxon)
    joined = fitting(sightings, latest, frame, lineages, gap) else sightings.size
    if joined == sightings.size {
      sightings.push(Sighting { taxon, start: taken_at, end: taken_at, frames: [at] })
    } else {
      edit sighting = sightings[joined]
      if lineages.holders(taxon).has(sighting.taxon) { sighting.taxon = taxon }
      sighting.end = taken_at
      sighting.frames.push(at)
      proof goes_on(earlier[joined], sightings[joined], frames, at, lineages.taxa, gap)
      proof stay_apart(earlier, sightings, joined, lineages.taxa, gap)
    }

    holders = lineages.holders(sightings[joined].taxon)
    for done, holder in holders {
      invariant every each: Text {
        latest.get(each)
          == if holders[..done].has(each) { some(joined) } else { latest_earlier.get(each) }
      }

      latest[holder] = joined
    }

    proof is_the_latest(latest_earlier, latest, earlier, sightings, joined, lineages.taxa)
  }

  sightings
}

// The latest sighting that the frame fits. Of the sightings that ended within the gap, none is
// inside another. So either it fits some that are inside its own taxon, or just one, which is of a
// group that it's in. That takes one look at each level, however many animals are about.
fn fitting(
  sightings: [Sighting],
  latest: Map<Text, Size>,
  frame: Frame,
  lineages: Lineages,
  gap: Duration,
) -> Size? {
  proved require gap >= 0s and are_apart(sightings, lineages.taxa, gap)
  proved require has_the_latest(latest, sightings, lineages.taxa)
  proved require every sighting in sightings { sighting.start <= sighting.end <= frame.taken_at }
  claim match result {
    some(at) => at < sightings.size and fits(frame, sightings[at], lineages.taxa, gap)
    none => every sighting in sightings { not fits(frame, sighting, lineages.taxa, gap) }
  }

  proof taxonomy.is_within_itself(lineages.taxa, frame.taxon)
  prove every sighting in sightings {
    is_within(lineages.taxa, sighting.taxon, sighting.taxon)
  } by {
    taxonomy.is_within_itself(lineages.taxa, sighting.taxon)
  }

  for holder in lineages.holders(frame.taxon) {
    at = latest.get(holder) else continue
    is_related = holder == frame.taxon or holder == sightings[at].taxon
    if is_related and frame.taken_at - sightings[at].end <= gap { return at }
  }

  none
}

const burst = 60s

// A lone frame that no expert has seen, in a burst with a related animal, may just be misjudged.
pub fn mark_doubtful(edit sightings: List<Sighting>, frames: [Frame], lineages: Lineages) {
  var is_in_burst = List.filled(frames.size, false)
  var previous = Map<Text, Size>()  // the last frame so far in each top-level group
  for at, frame in frames {
    holders = lineages.holders(frame.taxon)
    top = holders[holders.size - 1]
    if previous.get(top) is some(before) and frame.taken_at - frames[before].taken_at <= burst {
      is_in_burst[before] = true
      is_in_burst[at] = true
    }

    previous[top] = at
  }

  for edit sighting in sightings {
    sighting.is_doubtful =
      sighting.frames is [only] and not frames[only].is_identified and is_in_burst[only]
  }
}
