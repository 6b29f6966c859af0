// The routes that report sightings. None is saved: each request works them out from the pictures'
// results and the rare list as they are then.
import error
import json { Json }
import server/http { Request }
import server/verbs { Verbs }
import ./access { Expert }
import ./experts
import ./paging { Page, Wanted }
import ./picture { Picture }
import ./sighting { Frame, Sighting }
import ./state { database, State }
import ./taxonomy { Lineages, Taxon, TaxonId, is_surely_rare }

pub fn add_routes(edit router: http.Router<Text>) {
  // These may read every picture, which can take longer than a request usually gets.
  router.with(http.Options { slow: :cut }, group => {
    group.read("GET /sightings", list)
    group.read("GET /sightings/totals", show_totals)
  })
}

type GapMinutes = Int where 1 <= it <= 1_440

// A query's Bool would also take words such as "on" and "1".
type TrueOrFalse = Text where it == "true" or it == "false", "must be true or false"

// Apart from `gap_minutes`, these only choose among whole sightings.
data Options {
  gap_minutes: GapMinutes = 30,
  camera: Text? = none,
  taxon: TaxonId? = none,
  since: Moment? = none,
  until: Moment? = none,
  is_doubtful: TrueOrFalse? = none,
}

// Otherwise `since=` would be taken as left out, and give a reader the figures for all time.
Options is http.Query { null_is_none = false }

fn Options.covers(self, time: Moment) -> Bool {
  (@since is not some(since) or since <= time) and (@until is not some(until) or time < until)
}

// What a request needs for each of its cameras.
type Survey { options: Options, lineages: Lineages, rare_species: Set<Text>, rare_taxa: Set<Text> }

spec fn Survey.is_of(self, state: State) -> Bool {
  every id: Text {
    @rare_species.has(id) == (state.taxa.row(id)?.is_rare == true)
      and @rare_taxa.has(id) == is_surely_rare(@lineages.taxa, id)
  }
}

fn Survey.new(state: State, options: Options) -> Survey {
  claim if succeeds {
    result.is_of(state) and identical(result.lineages.taxa, state.all_taxa())
  }

  if options.taxon is some(taxon) {
    _ = error.check_field("taxon", state.taxa.get(taxon), "isn't on the list")
  }

  if options.since is some(since) and options.until is some(until) and since > until {
    fail error.with_field(error.bad_request("is after `until`"), "since")
  }

  taxa = state.all_taxa()
  Survey {
    options,
    lineages: Lineages.new(taxa),
    rare_species: state.rare_species(),
    rare_taxa: taxonomy.rare_taxa(taxa),
  }
}

// The chosen cameras, in order.
fn Survey.cameras(self, state: State) -> List<Text> {
  if @options.camera is some(camera) { return [camera] }
  var cameras = List<Text>(), last = ""
  while state.pictures.all_by(it => it.placed).after(last).first() is some(row) {
    last = row.walk_key().0
    cameras.push(last)
  }

  cameras
}

// None if the picture doesn't count yet.
fn Survey.counted_as(self, picture: Picture) -> Text? {
  if picture.stage is :identified(found) { return found.taxon }
  if experts.is_queued(picture, @rare_species, @rare_taxa) { none } else { picture.settled_as() }
}

spec fn is_identified_as(state: State, id: Text, taxon: Text) -> Bool {
  state.pictures.row(id)?.stage is some(:identified(found)) and found.taxon == taxon
}

// Its picture is identified as its taxon, or is settled as that and isn't in the experts' queue.
spec fn counts(state: State, taxa: Map<Text, Taxon>, frame: Frame) -> Bool {
  is_identified_as(state, frame.id, frame.taxon)
    or (state.pictures.row(frame.id)?.stage is some(:settled(settlement))
      and settlement.taxon == frame.taxon
      and not experts.needs_expert(state, taxa, frame.id))
}

// A camera's pictures: those that count, in order of time and then of image, and the others' times.
data Footage { frames: List<Frame> = [], pending: List<Moment> = [] }

fn Survey.footage(self, state: State, camera: Text) -> Footage {
  proved require @is_of(state)
  claim every frame in result.frames { counts(state, @lineages.taxa, frame) }

  var footage = Footage {}
  for row in state.pictures.all_by(it => it.placed).under(camera) {
    // Copying the whole picture would take longer than grouping it.
    (taken_at, counted_as, is_identified) = row.read(picture => {
      time = picture.taken_at else panic("only a placed picture is in the index")
      (time, @counted_as(picture), picture.stage is :identified(_))
    })

    if counted_as is some(taxon) {
      footage.frames.push(Frame { id: row.key(), taken_at, taxon, is_identified })
    } else {
      footage.pending.push(taken_at)
    }
  }

  footage
}

// The chosen sightings among one camera's frames.
fn Survey.sightings(self, frames: [Frame]) -> List<Sighting> {
  claim every each in result {
    any at in each.frames { at < frames.size and frames[at].taxon == each.taxon }
  }

  var sightings = sighting.group(frames, @lineages, 1m * @options.gap_minutes)
  sighting.mark_doubtful(edit sightings, frames, @lineages)
  sightings.retain(each => {
    @options.covers(each.start)
      and (@options.taxon is not some(taxon) or @lineages.holders(each.taxon).has(taxon))
      and (@options.is_doubtful is not some(word) or each.is_doubtful == (word == "true"))
  })

  sightings
}

data SightingJson is Json {
  camera: Text,
  taxon: Text,
  start: Moment,
  end: Moment,
  pictures: List<Text>,
  is_doubtful: Bool,
}

fn list(_: Expert, request: Request, options: Options, wanted: Wanted) -> Page<SightingJson> {
  database.read(request, state => page_of(state, options, wanted))
}

// A page's `next` is the id of its last sighting's first picture. That picture keeps its place in
// the order, even if it stops counting or joins another sighting.
fn page_of(state: State, options: Options, wanted: Wanted) -> Page<SightingJson> {
  // The harm: a rare animal is reported with no expert's word for it.
  claim if succeeds {
    every item in result.items {
      if is_surely_rare(state.all_taxa(), item.taxon) {
        any id in item.pictures { is_identified_as(state, id, item.taxon) }
      }
    }
  }

  survey = Survey.new(state, options)
  after = state.pictures.get(wanted.from)?.position()
  var items = List<SightingJson>()
  for camera in survey.cameras(state) {
    if after is some(cursor) and camera < cursor.0 { continue }
    frames = survey.footage(state, camera).frames
    sightings = survey.sightings(frames)
    listed = sightings.partition_point(each => {
      after is some(cursor)
        and state.picture(frames[each.frames[0]].id).position() is some(first)
        and first <= cursor
    })

    for each in sightings[listed..] {
      if items.size == wanted.limit {
        next = copy items[items.size - 1].pictures[0]
        return Page { items, next }
      }

      Sighting { taxon, start, end, is_doubtful, .. } = each
      pictures = each.frames.map(at => frames[at].id)
      items.push(SightingJson { camera, taxon, start, end, pictures, is_doubtful })
    }
  }

  Page { items, next: none }
}

data Total { camera: Text, taxon: Text, sightings: Int = 0, pictures: Int = 0, doubtful: Int = 0 }
data TotalsJson is Json { items: List<Total>, pending: Int, unplaced: Int }

fn show_totals(_: Expert, request: Request, options: Options) -> TotalsJson {
  database.read(request, state => totals_of(state, options))
}

// If the taxon is rare, an expert has identified some picture as it.
spec fn is_vouched_for(state: State, taxa: Map<Text, Taxon>, taxon: Text) -> Bool {
  not is_surely_rare(taxa, taxon) or any id: Text { is_identified_as(state, id, taxon) }
}

fn totals_of(state: State, options: Options) -> TotalsJson {
  claim if succeeds {
    every item in result.items { is_vouched_for(state, state.all_taxa(), item.taxon) }
  }

  survey = Survey.new(state, options)
  var items = List<Total>(), pending = 0
  for camera in survey.cameras(state) {
    invariant every item in items { is_vouched_for(state, survey.lineages.taxa, item.taxon) }

    footage = survey.footage(state, camera)
    pending += footage.pending.count(time => options.covers(time))
    items.append(add_up(camera, survey.sightings(footage.frames)))
  }

  unplaced = state.pictures.size() - state.pictures.all_by(it => it.placed).count()
  TotalsJson { items, pending, unplaced }
}

// One camera's totals, in order of taxon.
fn add_up(camera: Text, sightings: [Sighting]) -> List<Total> {
  claim every total in result {
    any each in sightings { each.taxon == total.taxon }
  }

  var by_taxon = Map<Text, Total>()
  for each in sightings {
    edit total = by_taxon.get_or_insert_by(each.taxon, () => Total { camera, taxon: each.taxon })
    total.sightings += 1
    total.pictures += each.frames.size
    if each.is_doubtful { total.doubtful += 1 }
  }

  by_taxon.values().sorted_by(total => total.taxon[..])
}
