// Compares both routes with a plain model, which is written from the rules alone and shares no code
// with them. It looks at every pair of pictures, and at every sighting for each picture.
import random
import ./paging { PageSize }
import ./picture { Identification, Stage }
import ./samples { sample_taxa }
import ./taxonomy { Taxon }
import ./trust { new_trust }
import ./verdict { Settlement }

// ## The model

fn is_in(state: State, taxon: Text, group: Text) -> Bool {
  taxon == group or (state.taxa.get(taxon)?.parent is some(parent) and is_in(state, parent, group))
}

fn are_related(state: State, a: Text, b: Text) -> Bool { is_in(state, a, b) or is_in(state, b, a) }

// A picture with a camera and a time. `taxon` is none if it's pending.
data Placed { camera: Text, time: Moment, image: Text, id: Text, taxon: Text?, is_settled: Bool }

fn placed_in(state: State) -> List<Placed> {
  queue = experts.referrals(state, "", state.pictures.size())
  placed = state.pictures.all().to_list().filter_map(((id, picture)) => {
    if picture.camera == "" { return none }
    taxon: Text? = match picture.stage {
      :identified(found) => found.taxon
      :settled(settlement) if not queue.has(id) => settlement.taxon
      else => none
    }

    (camera, time) = (try picture.camera, try picture.taken_at)
    Placed {
      camera,
      time,
      image: picture.image,
      id,
      taxon,
      is_settled: picture.stage is :settled(_),
    }
  })

  placed.sorted_by(each => (copy each.camera.bytes, each.time, copy each.image.bytes))
}

fn is_doubted(state: State, lone: Placed, placed: [Placed]) -> Bool {
  tops = state.all_taxa().filter_map((id, taxon) => {
    if taxon.kind is :group and taxon.parent is none { id } else { none }
  })

  lone.is_settled and placed.any(other => {
    other.id != lone.id
      and other.camera == lone.camera
      and lone.time - 60s <= other.time <= lone.time + 60s
      and tops.any(top => {
        [lone, other].all(each => each.taxon is some(taxon) and is_in(state, taxon, top))
      })
  })
}

fn all_sightings(state: State, gap_minutes: Int) -> List<SightingJson> {
  placed = placed_in(state)
  var found = List<SightingJson>()
  for each in placed {
    Placed { camera, time, id, .. } = each
    taxon = each.taxon else continue
    fits = found.filter(earlier => {
      earlier.camera == camera
        and time <= earlier.end + 1m * gap_minutes
        and are_related(state, earlier.taxon, taxon)
    })

    // Of those, the one whose last picture comes latest.
    last = placed.last_where(other => fits.any(fit => fit.pictures.last() == other.id))
    if found.find_where(earlier => earlier.pictures.last() == last?.id) is some(at) {
      if is_in(state, taxon, found[at].taxon) { found[at].taxon = taxon }
      found[at].end = time
      found[at].pictures.push(id)
      found[at].is_doubtful = false
    } else {
      is_doubtful = is_doubted(state, each, placed)
      found.push(SightingJson {
        camera,
        taxon,
        start: time,
        end: time,
        pictures: [id],
        is_doubtful,
      })
    }
  }

  found
}

fn is_chosen(options: Options, camera: Text, time: Moment) -> Bool {
  (options.camera else camera) == camera
    and (options.since else time) <= time
    and time < (options.until else time + 1s)
}

fn expected_sightings(state: State, options: Options) -> List<SightingJson> {
  all_sightings(state, options.gap_minutes).filter(each => {
    is_chosen(options, each.camera, each.start)
      and is_in(state, each.taxon, options.taxon else each.taxon)
      and (options.is_doubtful is none or options.is_doubtful == "{each.is_doubtful}")
  })
}

fn expected_totals(state: State, options: Options) -> TotalsJson {
  chosen = expected_sightings(state, options)
  lines = Set.of(chosen.map(each => (each.camera, each.taxon))).keys().sorted()
  items = lines.map(((camera, taxon)) => {
    own = chosen.filter(each => each.camera == camera and each.taxon == taxon)
    pictures = own.sum(each => each.pictures.size)
    Total {
      camera,
      taxon,
      sightings: own.size,
      pictures,
      doubtful: own.count(each => each.is_doubtful),
    }
  })

  placed = placed_in(state)
  pending = placed.count(each => each.taxon is none and is_chosen(options, each.camera, each.time))
  TotalsJson { items, pending, unplaced: state.pictures.size() - placed.size }
}

// ## Drawn seasons

// Texts that begin alike, or whose bytes are in another order than their letters.
const names: List<Text> = ["a", "a\0", "a b", "B", "é"]

fn pick<T: Copy + Owned>(edit rng: random.Rng, choices: [T]) -> T {
  choices[rng.below(choices.size)]
}

// These are often equal, or a whole minute apart, or a microsecond off that. Some are before 1970.
fn drawn_time(edit rng: random.Rng) -> Moment {
  Moment.epoch() + 1m * (rng.below(12) - 3) + pick(edit rng, [0s, 0s, 0s, 1us, 30s])
}

fn drawn_picture(edit rng: random.Rng, taxa: Map<Text, Taxon>, number: Int) -> Picture {
  taxon = pick(edit rng, taxa.keys())
  settled: Stage = :settled(Settlement { taxon, confidence_percent: 95 })
  identified: Stage = :identified(Identification { taxon, kind: taxa[taxon].kind, by: "eve" })
  stages: List<Stage> = [:waiting, :referred(:undecided), settled, settled, settled, identified]
  Picture {
    image: "{pick(edit rng, names)}{number}",
    camera: match rng.below(12) {
      0 => none
      1 => ""
      2..=4 => pick(edit rng, names)
      else => "a"
    },
    taken_at: if rng.below(12) == 0 { none } else { drawn_time(edit rng) },
    stage: pick(edit rng, stages),
    unreviewed: if rng.below(4) == 0 { [pick(edit rng, ["roe", "fox", "wildcat"])] } else { [] },
  }
}

// The ids, which give the order of adding, have nothing to do with the times or the images.
fn drawn_season(edit rng: random.Rng) -> State {
  var state = State {}
  taxa = sample_taxa()
  for id, taxon in taxa {
    state.taxa.put(id, Taxon { ..taxon, is_rare: taxon.kind is :species and rng.below(6) == 0 })
  }

  for number in 0..rng.below(60) {
    state.pictures.put("{rng.below(1_000)}-{number}", drawn_picture(edit rng, taxa, number))
  }

  state
}

fn drawn_options(edit rng: random.Rng) -> Options {
  var options = Options { gap_minutes: pick(edit rng, [1, 1, 2, 3, 30]) }
  times = [drawn_time(edit rng), drawn_time(edit rng)].sorted()
  if rng.below(3) == 0 { options.camera = pick(edit rng, names) }
  if rng.below(3) == 0 { options.taxon = pick(edit rng, sample_taxa().keys()) }
  if rng.below(3) == 0 { options.since = times[0] }
  if rng.below(3) == 0 { options.until = times[1] }
  if rng.below(3) == 0 { options.is_doubtful = pick(edit rng, ["true", "false"]) }
  options
}

fn all_pages(state: State, options: Options, limit: PageSize) -> List<SightingJson> {
  var items = List<SightingJson>(), from = ""
  loop {
    page = page_of(state, options, Wanted { from, limit })
    expect page.items.size <= limit and (from == "" or not page.items.is_empty())
    items.extend(page.items)
    from = page.next else return items
    expect page.items.size == limit
  }
}

test "the sightings and their totals agree with a plain model" (seed: Int) {
  var rng = random.new(seed)
  state = drawn_season(edit rng)
  for _ in 0..4 {
    options = drawn_options(edit rng)
    expect all_pages(state, options, pick(edit rng, [1, 2, 7, 100]))
      == expected_sightings(state, options)
    expect totals_of(state, options) == expected_totals(state, options)
  }
}

// These don't go by the model's grouping.
test "no picture is lost or counted twice, no visit is split, and nothing rare goes unchecked" (
  seed: Int,
) {
  var rng = random.new(seed)
  state = drawn_season(edit rng)
  gap_minutes = 1 + rng.below(3)
  listed = all_pages(state, Options { gap_minutes }, 1 + rng.below(5))
  counted = placed_in(state).filter(each => each.taxon is not none).map(each => each.id)
  expect listed.flat_map(each => each.pictures).sorted() == counted.sorted()

  for at, later in listed {
    expect listed[..at].all(earlier => {
      earlier.camera != later.camera
        or not are_related(state, earlier.taxon, later.taxon)
        or later.start - earlier.end > 1m * gap_minutes
    })

    expect not state.rare_species().has(later.taxon)
      or later.pictures.any(id => { state.picture(id).known_species() == later.taxon })
  }
}

test "the next page follows on, even if the last one's final picture has stopped counting" {
  var state = new_trust()
  for taxon in ["badger", "fox", "roe"] {
    stage: Stage = :settled(Settlement { taxon, confidence_percent: 95 })
    state.pictures.put(taxon, Picture {
      image: taxon,
      camera: "a",
      taken_at: Moment.epoch(),
      stage,
    })
  }

  from = page_of(state, Options {}, Wanted { limit: 2 }).next else panic("there's another page")
  expect state.taxa.update("fox", taxon => { taxon.is_rare = true })
  expect page_of(state, Options {}, Wanted { from }).items.map(item => item.taxon) == ["roe"]
}
