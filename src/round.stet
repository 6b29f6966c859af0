// A round, and the pictures in it.
import json { Json }

// It's over half, so the groups that reach it all lie inside one another, and one is the narrowest.
pub type Threshold = Int where 51 <= it <= 99

pub type AnswerCount = Int where 1 <= it <= 10
pub type RoundCount = Int where 1 <= it <= 5

// What a coordinator chooses for a round.
pub data Policy is Json {
  threshold_percent: Threshold = 95,
  answers_per_picture: AnswerCount = 5,  // how many volunteers are dealt each picture in this round
  min_answers: AnswerCount = 3,  // how many a picture needs, over all its rounds, to be settled
  max_rounds: RoundCount = 3,  // how many a picture may take before it goes to an expert
}

pub type Phase = open | closed

// `size` counts all of its pictures, and `known` those that were mixed in.
pub data Round { policy: Policy, opened_at: Moment, size: Size, known: Size, phase: Phase = :open }

// A picture's place in a round. Slots are numbered at random, and are all that volunteers are given
// to name a picture by, since its id would show how old it is.
pub data Slot { picture: Text }

// A round's number and a slot's.
pub type SlotKey = (Int, Int)
