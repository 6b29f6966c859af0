// The routes that open a round, follow it and close it.
import error
import json { Json }
import random
import server/http { Created, Reply, Request, Response }
import server/jobs
import server/members { Members }
import server/saved_state { Tx }
import server/verbs { Verbs }
import ./access { Coordinator, Expert }
import ./closing
import ./paging { Page, Wanted }
import ./picture { Status }
import ./reuse
import ./round { Policy, Round, Slot, SlotKey, Totals }
import ./state { database, State }
import ./verdict { Reason, Settlement }

pub fn add_routes(edit router: http.Router<Text>) {
  router.write("POST /rounds", create)
  router.read("GET /rounds", list)
  router.read("GET /rounds/:number", show)
  router.read("GET /rounds/:number/pictures", list_pictures)
  router.write("POST /rounds/:number/close", close)
  router.background(() => {
    jobs.when_due(database, state => state.rounds.times(it => it.closing), close_some)
  })
}

data RoundJson is Json {
  number: Int,
  status: Text,
  opened_at: Moment,
  size: Int,
  known: Int,
  answers: Int,
  policy: Policy,
  totals: Totals,
}

fn round_json(number: Int, round: Round) -> RoundJson {
  Round { opened_at, size, known, answers, policy, totals, .. } = round
  status = match round.phase {
    :open => "open"
    :closing(_) => "closing"
    :closed => "closed"
  }

  RoundJson { number, status, opened_at, size, known, answers, policy, totals }
}

fn list(_: Expert, request: Request, wanted: Wanted) -> Page<RoundJson> {
  database.read(request, state => {
    newest_first = state.rounds.all().reversed()
    page =
      newest_first.page(wanted.from, wanted.limit, (number, round) => round_json(number, round))
    Page { items: page.items, next: page.next }
  })
}

fn show(_: Expert, request: Request, number: Int) -> RoundJson {
  database.read(request, state => round_json(number, error.found(state.rounds.get(number))))
}

// What this round made of a picture, whatever has happened to it since.
data SlotJson is Json {
  slot: Int,
  picture: Text,
  outcome: Text? = none,
  taxon: Text? = none,
  confidence_percent: Int? = none,
  reason: Reason? = none,
}

fn slot_json(key: SlotKey, slot: Slot) -> SlotJson {
  shown = SlotJson { slot: key.1, picture: slot.picture }
  outcome = slot.outcome else return shown
  match outcome {
    :known => SlotJson { ..shown, outcome: "known" }
    :decided(:settled(Settlement { taxon, confidence_percent })) => {
      SlotJson { ..shown, outcome: "settled", taxon, confidence_percent }
    }
    :decided(:returned) => SlotJson { ..shown, outcome: "returned" }
    :decided(:referred(reason)) => SlotJson { ..shown, outcome: "referred", reason }
  }
}

fn list_pictures(_: Expert, request: Request, number: Int, wanted: Wanted) -> Page<SlotJson> {
  database.read(request, state => {
    _ = error.found(state.rounds.get(number))
    slots = state.slots.all().under(number)
    page = slots.page(wanted.from, wanted.limit, (key, slot) => slot_json(key, slot))
    Page { items: page.items, next: page.next }
  })
}

// A round is opened in one change, which other writers wait for.
type PictureCount = Int where 1 <= it <= 10_000

// The most pictures to take of each kind. By default, there's a known one for every ten others.
pub data NewRound is Json {
  waiting: PictureCount = 1_000,
  known: PictureCount? = none,
  policy: Policy = Policy {},
}

fn create(caller: Coordinator, request: Request, new: NewRound) -> Response {
  database.write(request, caller, (state, tx) => {
    (number, round) = open(edit state, tx.members, new, tx.now)
    Created(round_json(number, round)).respond()
  })
}

pub fn open(edit state: State, members: Members, new: NewRound, now: Moment) -> (Int, Round) {
  // The slots are in the order that `order_hides_the_known` is about.
  claim if succeeds {
    last mix returned order
      and result.1.size == order.size
      and every slot, picture in order { state.slots.row((result.0, slot))?.picture == picture }
  }

  // The proofs of secrecy compare rounds that reserve the same places. This says that swapping a
  // known picture for a fresh one doesn't change those.
  claim if succeeds {
    every at in 0..result.1.size {
      state.slots.row((result.0, at)) is some(slot)
        and if reuse.is_known_or_fresh(state, slot.picture) { slot.reserved == 0 }
    }
  }

  number = state.latest_round() + 1
  if state.rounds.get(number - 1) is some(previous) and previous.phase is not :closed {
    fail error.conflict("the last round hasn't closed", code: "round_in_progress")
  }

  // These come oldest first, which puts returned pictures ahead of new ones.
  waiting =
    state.pictures.all_with_key(it => it.status, Status.waiting.name).limit(new.waiting).keys()
  if waiting.is_empty() {
    fail error.conflict("no picture is waiting", code: "nothing_waiting")
  }

  known =
    state.pictures.all_by(it => it.known).limit(new.known else waiting.size.ceil_div(10)).keys()
  if known.is_empty() {
    fail error.conflict("no picture has been identified as a species", code: "nothing_known")
  }

  pictures = mix(waiting, known, Random.below(Int.max_value()))
  for slot, picture in pictures {
    reserved = reuse.reserved_places(state, members, picture, new.policy)
    state.slots.insert((number, slot), Slot { picture, reserved })
  }

  round = Round {
    policy: new.policy,
    opened_at: now,
    size: pictures.size,
    known: known.size,
    counts_skips: true,
  }

  state.rounds.insert(number, round)
  (number, round)
}

// The order of a round's slots. Without the sort, whoever worked out the seed could undo the
// shuffle, and find the known pictures at the end.
fn mix(waiting: [Text], known: [Text], seed: Int) -> List<Text> {
  shuffled((waiting + known).sorted(), seed)
}

fn shuffled(take pictures: List<Text>, seed: Int) -> List<Text> {
  var rng = random.new(seed)
  rng.shuffle(edit pictures)
  pictures
}

// A round's order depends on which pictures are in it, and not on which of them are the known ones.
pub proof fn order_hides_the_known(
  waiting: [Text],
  known: [Text],
  other_waiting: [Text],
  other_known: [Text],
  seed: Int,
) {
  require is_permutation(waiting + known, other_waiting + other_known)
  claim mix(waiting, known, seed) == mix(other_waiting, other_known, seed)
}

fn close(caller: Coordinator, request: Request, number: Int) -> Response {
  database.write(request, caller, (state, _) => {
    closing.begin(edit state, number)
    http.json_of(202, round_json(number, state.round(number)))
  })
}

fn close_some(edit state: State, edit tx: Tx, number: Int) {
  closing.do_batch(edit state, tx.members, number)
}
