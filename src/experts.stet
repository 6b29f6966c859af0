// The routes by which experts find the pictures that need them, read the answers and give their
// own.
import error
import json { Json }
import server/http { Request, Response }
import server/verbs { Verbs }
import ./access { Expert }
import ./paging { Page, Wanted, is_listed_or_later }
import ./picture { Identification, Picture, Status }
import ./pictures { PictureJson, picture_json }
import ./records
import ./state { database, State }
import ./taxonomy { Taxon, TaxonId, is_surely_rare }

pub fn add_routes(edit router: http.Router<Text>) {
  router.read("GET /referrals", list_referrals)
  router.read("GET /pictures/:id/answers", list_answers)

  // There's room to list every species, however long their ids are.
  router.with(http.Options { max_body: 100_000 }, group => {
    group.write("PUT /pictures/:id/identification", give_identification)
  })
}

fn list_referrals(_: Expert, request: Request, wanted: Wanted) -> Page<PictureJson> {
  database.read(request, state => {
    ids = referrals(state, wanted.from, wanted.limit + 1)
    page = ids.first_items(wanted.limit)
    Page {
      items: page.map(id => picture_json(state, id, state.picture(id))),
      next: if ids.size > page.size { copy page[page.size - 1] } else { none },
    }
  })
}

// Besides the pictures that a round referred, that's any with a report of a species that's rare
// today, or that's settled as something rare. So a known picture can need one, and so can one that
// was settled before the listing.
pub spec fn needs_expert(state: State, taxa: Map<Text, Taxon>, id: Text) -> Bool {
  state.pictures.row(id) is some(picture)
    and (picture.stage is :referred(_)
      or any species in picture.unreviewed { state.taxa.row(species)?.is_rare == true }
      or (picture.settled_as() is some(taxon) and is_surely_rare(taxa, taxon)))
}

// The same test, for a picture that's at hand. `rare_taxa` also has the groups that hold only
// `rare_species`.
pub fn is_queued(picture: Picture, rare_species: Set<Text>, rare_taxa: Set<Text>) -> Bool {
  picture.stage is :referred(_)
    or picture.unreviewed.any(species => rare_species.has(species))
    or (picture.stage is :settled(settlement) and rare_taxa.has(settlement.taxon))
}

// The first pictures that need an expert and whose ids come after `after`.
pub fn referrals(state: State, after: Text, limit: Size) -> List<Text> {
  spec taxa = state.all_taxa()
  claim every id in result { needs_expert(state, taxa, id) }
  claim every id: Text {
    if id > after and needs_expert(state, taxa, id) { is_listed_or_later(id, result, limit) }
  }

  // The harm: a rare animal stays on record with no expert's word for it, however it got there.
  claim every id: Text {
    if id > after
        and state.pictures.row(id)?.stage is some(:settled(settlement))
        and is_surely_rare(taxa, settlement.taxon) {
      is_listed_or_later(id, result, limit)
    }
  }

  rare = state.rare_species().keys()
  reported = rare.map(species => first_reported(state, species, after, limit))
  rare_taxa = taxonomy.rare_taxa(state.all_taxa()).keys()
  settled = rare_taxa.map(taxon => first_settled(state, taxon, after, limit))
  paging.merge([first_referred(state, after, limit)] + reported + settled, limit)
}

spec fn is_referred(state: State, id: Text) -> Bool {
  state.pictures.row(id)?.stage is some(:referred(_))
}

fn first_referred(state: State, after: Text, limit: Size) -> List<Text> {
  claim result.all_distinct(id => id) and every id in result { is_referred(state, id) }
  claim every id: Text {
    if id > after and is_referred(state, id) { is_listed_or_later(id, result, limit) }
  }

  referred = state.pictures.all_with_key(it => it.status, Status.referred.name)
  referred.after(after).limit(limit).keys()
}

spec fn is_reported(state: State, id: Text, species: Text) -> Bool {
  state.pictures.row(id) is some(picture) and picture.unreviewed.has(species)
}

fn first_reported(state: State, species: Text, after: Text, limit: Size) -> List<Text> {
  claim result.all_distinct(id => id) and every id in result { is_reported(state, id, species) }
  claim every id: Text {
    if id > after and is_reported(state, id, species) { is_listed_or_later(id, result, limit) }
  }

  reported = state.pictures.all_with_key(it => it.unreviewed, species)
  reported.after(after).limit(limit).keys()
}

spec fn is_settled(state: State, id: Text, taxon: Text) -> Bool {
  state.pictures.row(id) is some(picture) and picture.settled_as() == taxon
}

fn first_settled(state: State, taxon: Text, after: Text, limit: Size) -> List<Text> {
  claim result.all_distinct(id => id) and every id in result { is_settled(state, id, taxon) }
  claim every id: Text {
    if id > after and is_settled(state, id, taxon) { is_listed_or_later(id, result, limit) }
  }

  settled = state.pictures.all_with_key(it => it.settled_as, taxon)
  settled.after(after).limit(limit).keys()
}

data AnswerJson { volunteer: Text, round: Int, species: Text? }
AnswerJson is Json { writes_null = true }
data AnswersJson is Json { items: List<AnswerJson> }

fn list_answers(_: Expert, request: Request, id: Str) -> AnswersJson {
  database.read(request, state => {
    _ = error.found(state.pictures.get(id))
    items = state.answers.unsealed(id, state.rounds).map(given => {
      AnswerJson {
        volunteer: given.volunteer,
        round: given.answer.round,
        species: given.answer.species,
      }
    })

    AnswersJson { items }
  })
}

// `rare_reports` has the ones that the expert was shown.
data NewIdentification is Json { taxon: TaxonId, rare_reports: List<Text> = [] }

fn give_identification(
  expert: Expert,
  request: Request,
  id: Str,
  new: NewIdentification,
) -> Response {
  database.write(request, expert.caller, (state, tx) => {
    identify(edit state, id, new.taxon, access.reviewer(tx), new.rare_reports)
    http.json_of(200, picture_json(state, id, state.picture(id)))
  })
}

spec fn is_rare_report(state: State, id: Text, species: Text) -> Bool {
  is_reported(state, id, species) and state.taxa.row(species)?.is_rare == true
}

// An expert's word replaces any earlier result, including another expert's. `seen` has the rare
// reports that they were shown.
pub fn identify(edit state: State, id: Text, taxon: Text, expert: Str, seen: [Text] = []) {
  // The harm: a rare report, of any picture, is gone though the expert knew nothing of it.
  claim every picture: Text {
    every species: Text {
      if is_rare_report(old state, picture, species)
          and not is_rare_report(state, picture, species) {
        picture == id and (seen.has(species) or species == taxon)
      }
    }
  }

  // An expert who has seen them all isn't refused, and a refusal changes nothing.
  claim succeeds
    == ((old state).pictures.row(id) is not none
      and (old state).taxa.row(taxon) is not none
      and every species: Text {
        if is_rare_report(old state, id, species) { seen.has(species) or species == taxon }
      })

  claim if fails { identical(state, old state) }

  before = error.found(state.pictures.get(id))
  kind = error.check_field("taxon", state.taxa.get(taxon), "isn't on the list").kind
  unseen = pictures.rare_reports(state, before)
    .filter(species => species != taxon and not seen.has(species))
  if not unseen.is_empty() { fail unseen_report(unseen) }

  var after = copy before
  after.stage = :identified(Identification { taxon, kind, by: expert })
  after.unreviewed.clear()

  // If it has served as a known picture, volunteers were marked against what it was taken for then.
  // Answers from before it was identified stay unmarked: experts mostly see the pictures that
  // volunteers got wrong, so counting those would make every record look worse than it is.
  marked = state.answers.unsealed(id, state.rounds).filter(given => {
    state.slot((given.answer.round, given.answer.slot)).outcome == :known
  })

  if before.known_species() is some(shown) { records.unmark(edit state, marked, shown) }
  if after.known_species() is some(shown) { records.mark(edit state, marked, shown) }
  state.pictures.put(id, after)
}

// The names are ids from the list of taxa, and never the request's own text, so they're safe to
// log.
fn unseen_report(unseen: [Text]) -> error.Error {
  var message: LogLine = "it has rare reports that you didn't list"
  for at, species in unseen.sorted() {
    message.add(if at == 0 { ": {species}" } else { ", {species}" })
  }

  error.conflict(error.any_text(message), code: "unseen_report")
}
