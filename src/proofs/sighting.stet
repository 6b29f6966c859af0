// The terms and lemmas behind the claims on `group`.
part of sighting

spec fn times_sighted(sightings: [Sighting], frame: Int) -> Int {
  sightings.sum(sighting => sighting.frames.count(at => at == frame))
}

// It runs from its first frame to its last with no break of more than the gap, and its taxon is the
// narrowest of theirs.
pub spec fn is_one_visit(
  sighting: Sighting,
  frames: [Frame],
  taxa: Map<Text, Taxon>,
  gap: Duration,
) -> Bool {
  own = sighting.frames
  own.size > 0
    and (every at in own {
      at < frames.size and is_within(taxa, sighting.taxon, frames[at].taxon)
    })
    and (any at in own { frames[at].taxon == sighting.taxon })
    and sighting.start == frames[own[0]].taken_at
    and sighting.end == frames[own[own.size - 1]].taken_at
    and every i in 1..own.size {
      0s <= frames[own[i]].taken_at - frames[own[i - 1]].taken_at <= gap
    }
}

// No visit is split in two.
spec fn are_apart(sightings: [Sighting], taxa: Map<Text, Taxon>, gap: Duration) -> Bool {
  every j in 0..sightings.size {
    every i in 0..j {
      if are_related(taxa, sightings[i].taxon, sightings[j].taxon) {
        sightings[j].start - sightings[i].end > gap
      }
    }
  }
}

spec fn fits(frame: Frame, sighting: Sighting, taxa: Map<Text, Taxon>, gap: Duration) -> Bool {
  frame.taken_at - sighting.end <= gap and are_related(taxa, frame.taxon, sighting.taxon)
}

spec fn has_the_latest(
  latest: Map<Text, Size>,
  sightings: [Sighting],
  taxa: Map<Text, Taxon>,
) -> Bool {
  (every holder, at in latest {
    at < sightings.size and is_within(taxa, sightings[at].taxon, holder)
  })
    and every sighting in sightings {
      every holder: Text {
        if is_within(taxa, sighting.taxon, holder) {
          latest.get(holder) is some(at) and sightings[at].end >= sighting.end
        }
      }
    }
}

// A visit that gains a frame that fits it is still one visit.
proof fn goes_on(
  was: Sighting,
  now: Sighting,
  frames: [Frame],
  at: Size,
  taxa: Map<Text, Taxon>,
  gap: Duration,
) {
  require at < frames.size and is_one_visit(was, frames, taxa, gap)
  require now.frames == was.frames + [at] and now.start == was.start
  require now.end == frames[at].taken_at and 0s <= now.end - was.end <= gap
  require now.taxon == was.taxon or now.taxon == frames[at].taxon
  require is_within(taxa, now.taxon, was.taxon) and is_within(taxa, now.taxon, frames[at].taxon)
  claim is_one_visit(now, frames, taxa, gap)

  prove every each in was.frames { is_within(taxa, now.taxon, frames[each].taxon) } by {
    taxonomy.within_is_transitive(taxa, now.taxon, was.taxon, frames[each].taxon)
  }
}

// A sighting that narrows gains no relatives, and one that had a later relative can't be added to.
proof fn stay_apart(
  was: [Sighting],
  now: [Sighting],
  joined: Size,
  taxa: Map<Text, Taxon>,
  gap: Duration,
) {
  require joined < was.size and now.size == was.size and are_apart(was, taxa, gap)
  require every i in 0..was.size { i == joined or now[i] == was[i] }
  require now[joined].start == was[joined].start and now[joined].end - was[joined].end <= gap
  require is_within(taxa, now[joined].taxon, was[joined].taxon)
  require every sighting in was { sighting.start <= now[joined].end }
  claim are_apart(now, taxa, gap)

  prove every other in was {
    if are_related(taxa, other.taxon, now[joined].taxon) {
      are_related(taxa, other.taxon, was[joined].taxon)
    }
  } by {
    if is_within(taxa, other.taxon, now[joined].taxon) {
      taxonomy.within_is_transitive(taxa, other.taxon, now[joined].taxon, was[joined].taxon)
    } else {
      taxonomy.holders_are_related(taxa, now[joined].taxon, other.taxon, was[joined].taxon)
    }
  }
}

// The sighting that was just started or added to becomes the latest for each taxon that holds it.
proof fn is_the_latest(
  latest_was: Map<Text, Size>,
  latest: Map<Text, Size>,
  was: [Sighting],
  now: [Sighting],
  joined: Size,
  taxa: Map<Text, Taxon>,
) {
  require has_the_latest(latest_was, was, taxa)
  require joined <= was.size and now.size == max(was.size, joined + 1)
  require every i in 0..was.size { i == joined or now[i] == was[i] }
  require every sighting in was { sighting.end <= now[joined].end }
  require if joined < was.size { is_within(taxa, now[joined].taxon, was[joined].taxon) }
  require every holder: Text {
    latest.get(holder)
      == if is_within(taxa, now[joined].taxon, holder) {
        some(joined)
      } else {
        latest_was.get(holder)
      }
  }

  claim has_the_latest(latest, now, taxa)

  prove every holder: Text {
    if joined < was.size and is_within(taxa, was[joined].taxon, holder) {
      is_within(taxa, now[joined].taxon, holder)
    }
  } by {
    taxonomy.within_is_transitive(taxa, now[joined].taxon, was[joined].taxon, holder)
  }
}
