// The routes for the list of species and groups.
import error
import json { Json }
import server/http { Created, Reply, Request, Response }
import server/verbs { Verbs }
import ./access { Approved, Coordinator }
import ./state { database, State }
import ./taxonomy { Kind, Taxon, TaxonId, TaxonName }

// These two bound the work of weighing one picture.
const max_taxa = 1_000
const max_levels = 10

pub fn add_routes(edit router: http.Router<Text>) {
  router.read("GET /taxa", list)
  router.write("POST /taxa", create)
  router.write("PUT /taxa/:id/rare", set_rare)
}

data TaxonJson is Json {
  id: TaxonId,
  name: TaxonName,
  kind: Kind,
  parent: TaxonId? = none,
  is_rare: Bool = false,
}

data TaxaJson is Json { items: List<TaxonJson> }

fn list(_: Approved, request: Request) -> TaxaJson {
  database.read(request, state => {
    items = state.taxa.all().to_list().map(((id, taxon)) => {
      Taxon { name, kind, parent, is_rare } = taxon
      TaxonJson { id, name, kind, parent, is_rare }
    })

    TaxaJson { items }
  })
}

fn create(caller: Coordinator, request: Request, new: TaxonJson) -> Response {
  database.write(request, caller, (state, _) => {
    taxon = Taxon { name: new.name, kind: new.kind, parent: new.parent, is_rare: new.is_rare }
    add(edit state, new.id, taxon)
    Created(new).respond()
  })
}

fn add(edit state: State, id: Str, take taxon: Taxon) {
  if state.taxa.has(id) { fail error.conflict("that id is in use", code: "taken") }
  if state.taxa.size() >= max_taxa { fail error.conflict("the list is full", code: "too_many") }
  error.check(taxon.kind is :species or not taxon.is_rare, "only a species can be rare")

  var above = copy taxon.parent, levels = 1
  while above is some(parent_id) {
    parent = error.check_field("parent", state.taxa.get(parent_id), "isn't on the list")
    error.check(parent.kind is :group, "the parent has to be a group")
    error.check(levels < max_levels, "the groups are nested too deeply")
    above = parent.parent
    levels += 1
  }

  state.taxa.insert(id, taxon)
}

data Rarity is Json { is_rare: Bool }

fn set_rare(caller: Coordinator, request: Request, id: Str, rarity: Rarity) -> Response {
  database.write(request, caller, (state, _) => {
    taxon = error.found(state.taxa.get(id))
    error.check(taxon.kind is :species, "only a species can be rare")
    state.taxa.put(id, Taxon { ..taxon, is_rare: rarity.is_rare })
    http.empty(204)
  })
}
