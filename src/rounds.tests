import ./picture { Identification, Picture, Stage }
import ./trust { open_round }

// Has `waiting` pictures, w00 and so on, and `known` ones, k00 and so on.
fn with_pictures(waiting: Int, known: Int) -> State {
  var state = State {}
  fox: Stage = :identified(Identification { taxon: "fox", kind: :species, by: "eve" })
  for i in 0..waiting {
    state.pictures.put("w{i.zero_pad(2)}", Picture { image: "w{i}" })
  }

  for i in 0..known {
    state.pictures.put("k{i.zero_pad(2)}", Picture { image: "k{i}", stage: fox })
  }

  state
}

fn pictures_in(state: State, number: Int) -> List<Text> {
  state.slots.all().under(number).values().map(slot => slot.picture)
}

test "a round takes the oldest waiting pictures, and a known one for every ten" {
  var state = with_pictures(30, 5)
  round = open_round(edit state, NewRound { waiting: 11 })
  expect state.latest_round() == 1 and round.size == 13 and round.known == 2
  expect pictures_in(state, 1).sorted()[2..] == List.filled_by(11, i => "w{i.zero_pad(2)}")
}

test "a known picture can be in any slot" {
  var slots = Set<Int>()
  for _ in 0..200 {
    var state = with_pictures(4, 1)
    _ = open_round(edit state)
    slots.add(pictures_in(state, 1).find("k00") else panic("it wasn't mixed in"))
  }

  expect slots.size == 5
}

test "the least used known pictures are mixed in first" {
  var state = with_pictures(1, 3)
  expect state.pictures.update(each("k00", "k01", "k02"), picture => { picture.rounds = 1 })
  _ = open_round(edit state, NewRound { known: 2 })
  expect pictures_in(state, 1).all(id => state.pictures.get(id)?.rounds == 0)
}

test "a round needs a waiting picture, and one that's known down to its species" {
  var state = each(with_pictures(0, 1), with_pictures(1, 0))
  deer: Stage = :identified(Identification { taxon: "deer", kind: :group, by: "eve" })
  state.pictures.put("blurred", Picture { image: "blurred", stage: deer })
  expect open_round(edit state) fails error.Error { status: 409, .. }
}
