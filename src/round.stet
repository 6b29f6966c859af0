// A round, and the pictures in it.
import json { Json }
import server/store
import ./verdict { Verdict }

// It's over half, so the groups that reach it all lie inside one another, and one is the narrowest.
pub type Threshold = Int where 51 <= it <= 99

pub type AnswerCount = Int where 1 <= it <= 10
pub type RoundCount = Int where 1 <= it <= 5

// What a coordinator chooses for a round.
pub data Policy is Json {
  threshold_percent: Threshold = 95,
  answers_per_picture: AnswerCount = 5,  // how many volunteers are dealt each picture in this round
  min_answers: AnswerCount = 3,  // how many a picture needs, over all its rounds, to be settled
  max_rounds: RoundCount = 3,  // how many a picture may take before it goes to an expert
}

pub type Pass = learning | deciding

// How far closing has got, and when its next batch is due.
pub data Progress { pass: Pass, next_slot: Size, due: Moment }

pub type Phase = open | closing(Progress) | closed

// `size` counts all of its pictures, and `known` those that were mixed in.
pub data Round {
  policy: Policy,
  opened_at: Moment,
  size: Size,
  known: Size,
  phase: Phase = :open,
  answers: Size = 0,  // including passes
  totals: Totals = Totals {},
  counts_skips: Bool = false,  // It's false if an older release opened it. See `reuse.catch_up`.
}

pub data Totals is Json { settled: Size = 0, returned: Size = 0, referred: Size = 0 }

pub fn Totals.count(edit self, verdict: Verdict) {
  match verdict {
    :settled(_) => @settled += 1
    :returned => @returned += 1
    :referred(_) => @referred += 1
  }
}

pub type Rounds = store.Table<Int, Round, store.InMemory, RoundIndexes>
pub data RoundIndexes { closing: store.Due }

pub RoundIndexes is store.Indexes<Int, Round> {
  fn add_keys(edit self, _number: Int, round: Round) {
    if round.phase is :closing(progress) { @closing.add(progress.due) }
  }
}

// A picture's place in a round. Slots are numbered at random, and are all that volunteers are given
// to name a picture by, since its id would show how old it is.
pub data Slot {
  picture: Text,
  dealt: Size = 0,
  outcome: Outcome? = none,
  skipped_by: List<Text> = [],  // those who came to it, and had labelled it in an earlier round
  reserved: Size = 0,           // how often it may be dealt even if skips have filled its places
}

// A skip takes a place, as that volunteer would have if the picture were fresh. Otherwise the
// pictures that are used again would fall behind the rest, and a newcomer would get those first.
pub fn Slot.places_taken(self) -> Int { @dealt + @skipped_by.size }

// It's `known` if the picture was identified before closing could decide it.
pub type Outcome = known | decided(Verdict)

// A round's number and a slot's.
pub type SlotKey = (Int, Int)

// A slot's round, its places taken, and its number. A slot only ever moves further on.
pub type QueueKey = (Int, Int, Int)

pub type Slots = store.Table<SlotKey, Slot, store.InMemory, SlotIndexes>

// `queue` has each round's slots in the order that they're dealt, and `reserved` has those of them
// that have reserved places left.
pub data SlotIndexes { queue: store.Index<QueueKey>, reserved: store.Index<QueueKey> }

pub SlotIndexes is store.Indexes<SlotKey, Slot> {
  fn add_keys(edit self, key: SlotKey, slot: Slot) {
    if slot.outcome is not none { return }
    position: QueueKey = (key.0, slot.places_taken(), key.1)
    @queue.add(position)
    if slot.dealt < slot.reserved { @reserved.add(position) }
  }
}
