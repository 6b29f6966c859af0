// The routes that add pictures and show what has become of them. Volunteers can use none of them.
import error
import json { Json }
import server/http { Created, Reply, Request, Response }
import server/saved_state { Tx }
import server/verbs { Verbs }
import ./access { Coordinator, Expert }
import ./paging { Page, PageSize }
import ./picture { Camera, Identification, Image, Picture, Stage, Status }
import ./state { database, State }
import ./taxonomy { Kind, TaxonId }
import ./verdict { Reason }

pub fn add_routes(edit router: http.Router<Text>) {
  router.read("GET /pictures", list)
  router.read("GET /pictures/:id", show)
  router.with(http.Options { max_body: 2_000_000 }, group => group.write("POST /pictures", create))
}

pub data PictureJson is Json {
  id: Text,
  image: Text,
  camera: Text?,
  taken_at: Moment?,
  status: Status,
  rounds: Int,
  taxon: Text? = none,
  kind: Kind? = none,
  confidence_percent: Int? = none,
  reason: Reason? = none,
  rare_reports: List<Text> = [],  // that an expert has yet to look at
}

pub fn picture_json(state: State, id: Str, picture: Picture) -> PictureJson {
  Picture { image, camera, taken_at, rounds, .. } = picture
  var shown = PictureJson { id, image, camera, taken_at, status: picture.status(), rounds }
  match picture.stage {
    :waiting => {}
    :settled(settlement) => {
      shown.taxon = settlement.taxon
      shown.confidence_percent = settlement.confidence_percent
    }
    :referred(reason) => shown.reason = reason
    :identified(identification) => shown.taxon = identification.taxon
  }

  if shown.taxon is some(taxon) { shown.kind = state.taxa.get(taxon)?.kind }
  shown.rare_reports = rare_reports(state, picture)
  shown
}

pub fn rare_reports(state: State, picture: Picture) -> List<Text> {
  picture.unreviewed.filter(species => state.taxa.get(species)?.is_rare == true)
}

data Search is http.Query { status: Status? = none, from: Text = "", limit: PageSize = 100 }

fn list(_: Expert, request: Request, search: Search) -> Page<PictureJson> {
  database.read(request, state => {
    page = if search.status is some(status) {
      state.pictures
        .all_with_key(it => it.status, status.name)
        .page(search.from, search.limit, (id, picture) => picture_json(state, id, picture))
    } else {
      state.pictures.all()
        .page(search.from, search.limit, (id, picture) => picture_json(state, id, picture))
    }

    Page { items: page.items, next: page.next }
  })
}

fn show(_: Expert, request: Request, id: Str) -> PictureJson {
  database.read(request, state => picture_json(state, id, error.found(state.pictures.get(id))))
}

data NewPicture {
  image: Image,
  camera: Camera? = none,
  taken_at: Moment? = none,
  identified_as: TaxonId? = none,
}

type Batch = List<NewPicture> where 1 <= it.size <= 1_000, "must have 1 to 1000 pictures"
data NewPictures is Json { pictures: Batch }
data NewIds is Json { ids: List<Text> }

// Adds all of the pictures, or none.
fn create(caller: Coordinator, request: Request, new: NewPictures) -> Response {
  database.write(request, caller, (state, tx) => {
    var ids = List<Text>()
    for index, picture in new.pictures {
      ids.push(add(edit state, edit tx, picture, "pictures[{index}]"))
    }

    Created(NewIds { ids }).respond()
  })
}

// `field` is where `new` is in the request, for an error to point to.
fn add(edit state: State, edit tx: Tx, new: NewPicture, field: Str) -> Text {
  var picture = Picture { image: new.image, camera: new.camera, taken_at: new.taken_at }
  if new.identified_as is some(taxon) {
    found = error.check_field("{field}.identified_as", state.taxa.get(taxon), "isn't on the list")
    picture.stage = :identified(Identification { taxon, kind: found.kind, by: tx.user_id })
  }

  id = tx.new_id()
  if state.pictures.has_conflict(id, picture) {
    fail error.with_field(error.conflict("has been added already", code: "taken"), "{field}.image")
  }

  state.pictures.insert(id, picture)
  id
}
