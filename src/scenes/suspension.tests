// Scenes in which members are suspended, and let back in.
import json
import tasks
import server/scenarios { TestClient, wait }
import ../scenes {
  Person, add_picture, add_two_pictures, answer, close_round, enroll, label_all, let_back_in,
  log_in, open_round, referred_images, result_of, set_role, standing_of, suspend, with_server,
  with_taxa,
}

with scenarios

const three_species = "fox badger hare"

// Enrolls volunteers who call new.jpg this species, and get the known picture right.
fn enroll_saying(admin: TestClient, names: [Str], species: Str) -> List<Person> {
  people = names.map(name => enroll(admin, name))
  for person in people {
    images = label_all(person.client, image => if image == "new.jpg" { species } else { "fox" })
    expect images.has("new.jpg")
  }

  people
}

test "a suspended member is shut out until they're reinstated" {
  with_server(() => {
    admin = log_in("admin")
    cy = enroll(admin, "cy", "coordinator")
    expect admin.put("/members/{cy.id}/suspension", "").status() == 204
    expect cy.client.get("/members").status() == 401
    expect admin.get("/members").json_at("items.1.is_suspended") == "true"

    expect admin.delete("/members/{cy.id}/suspension").status() == 204
    expect log_in("cy").get("/members").status() == 200
  })
}

test "a coordinator can let back in someone whom an admin suspended" {
  with_server(() => {
    admin = log_in("admin")
    (ann, cy) = (enroll(admin, "ann"), enroll(admin, "cy", "coordinator").client)
    suspend(admin, [ann])
    let_back_in(cy, [ann])
    expect log_in("ann").get("/taxa").status() == 200
  })
}

test "suspended members' answers settle nothing, and none is erased" {
  with_taxa(three_species, admin => {
    id = add_two_pictures(admin)
    _ = open_round(admin)
    people = enroll_saying(admin, ["ann", "bo", "cy"], "badger")
    suspend(admin, people)
    expect close_round(admin, 1).int_at("answers") == 6
    expect standing_of(admin, id) == "waiting, rounds 1"

    answers = json.parse(admin.get("/pictures/{id}/answers").body)
    expect answers.at("items").items().map(item => Text(item.at("species").text()))
      == ["badger", "badger", "badger"]
    record = admin.get("/members/{people[0].id}/record")
    expect (record.int_at("marked"), record.int_at("right")) == (1, 1)
  })
}

test "a suspension that ends before closing, or begins after it, changes nothing" {
  with_taxa(three_species, admin => {
    id = add_two_pictures(admin)
    _ = open_round(admin)
    people = enroll_saying(admin, ["ann", "bo", "cy"], "badger")
    suspend(admin, people)
    let_back_in(admin, people)
    _ = close_round(admin, 1)
    expect standing_of(admin, id) == "settled badger 99%, rounds 1"

    suspend(admin, people)
    expect standing_of(admin, id) == "settled badger 99%, rounds 1"
    _ = (add_picture(admin, "next.jpg"), close_round(admin, open_round(admin)))
    expect standing_of(admin, id) == "settled badger 99%, rounds 1"
  })
}

test "suspended members' answers carry no weight against the others'" {
  with_taxa(three_species, admin => {
    id = add_two_pictures(admin)
    _ = open_round(admin)
    cheats = enroll_saying(admin, ["ann", "bo"], "badger")
    _ = enroll_saying(admin, ["cy", "di", "ed"], "hare")
    suspend(admin, cheats)
    _ = close_round(admin, 1)
    expect standing_of(admin, id) == "settled hare 99%, rounds 1"
  })
}

test "their answers from an earlier round are passes too, even if they've been promoted since" {
  with_taxa(three_species, admin => {
    id = add_two_pictures(admin)
    _ = open_round(admin)
    people = enroll_saying(admin, ["ann", "bo"], "badger")
    _ = close_round(admin, 1)
    role = each("volunteer", "expert")
    for person in people { expect set_role(admin, person, role) == 204 }
    suspend(admin, people)

    _ = (open_round(admin), enroll_saying(admin, ["cy"], "badger"), close_round(admin, 2))
    expect standing_of(admin, id) == "waiting, rounds 1"
  })
}

test "a member's answers count again once they're let back in" {
  with_taxa(three_species, admin => {
    id = add_two_pictures(admin)
    _ = open_round(admin)
    people = enroll_saying(admin, ["ann", "bo", "cy"], "badger")
    suspend(admin, people[..1])
    _ = close_round(admin, 1)
    expect result_of(admin, id) == "waiting"

    let_back_in(admin, people[..1])
    _ = close_round(admin, open_round(admin))
    expect standing_of(admin, id) == "settled badger 99%, rounds 2"
  })
}

test "a suspended member's answer still helps a round to count" {
  with_taxa(three_species, admin => {
    id = add_two_pictures(admin)
    _ = open_round(admin, `{"policy":{"max_rounds":1}}`)
    suspend(admin, enroll_saying(admin, ["ann", "bo", "cy"], "badger")[..1])
    _ = close_round(admin, 1)
    expect result_of(admin, id) == "referred undecided"
  })
}

test "a round reserves a place for the answer of one who is suspended as it opens, and keeps it" {
  with_taxa(three_species, admin => {
    id = add_two_pictures(admin)
    _ = open_round(admin)
    people = enroll_saying(admin, ["ann", "bo", "cy"], "badger")
    suspend(admin, people[..1])
    _ = (close_round(admin, 1), open_round(admin, `{"policy":{"answers_per_picture":2}}`))
    (is_let_back_in, percent) = each((false, 98), (true, 99))
    if is_let_back_in { let_back_in(admin, people[..1]) }

    for person in people[1..] {
      expect person.client.post("/assignments", "").status() == 204
    }

    expect label_all(enroll(admin, "di").client, _ => "badger") == ["new.jpg"]
    expect enroll(admin, "ed").client.post("/assignments", "").status() == 204
    _ = close_round(admin, 2)
    expect standing_of(admin, id) == "settled badger {percent}%, rounds 2"
  })
}

test "it reserves none for one who is suspended after it has opened" {
  with_taxa(three_species, admin => {
    _ = add_two_pictures(admin)
    _ = open_round(admin)
    people = enroll_saying(admin, ["ann", "bo"], "badger") + enroll_saying(admin, ["cy"], "hare")
    expect close_round(admin, 1).int_at("totals.returned") == 1
    _ = open_round(admin, `{"policy":{"answers_per_picture":2}}`)
    suspend(admin, people[..1])

    for person in people[1..] {
      expect person.client.post("/assignments", "").status() == 204
    }

    expect enroll(admin, "di").client.post("/assignments", "").status() == 204
  })
}

test "a suspended member's rare report still goes to an expert, whenever it's listed" {
  with_taxa(three_species, admin => {
    id = add_two_pictures(admin)
    _ = (open_round(admin), enroll_saying(admin, ["ann", "bo", "cy"], "badger"))
    suspend(admin, enroll_saying(admin, ["di"], "hare"))
    (is_listed_first, expected) = each((true, "referred rare_report"), (false, "settled badger"))
    if not is_listed_first { _ = close_round(admin, 1) }
    expect admin.put("/taxa/hare/rare", `{"is_rare":true}`).status() == 204
    _ = close_round(admin, 1)

    expect result_of(admin, id) == expected and referred_images(admin) == ["new.jpg"]
    expect admin.get("/referrals").json_at("items.0.rare_reports") == `["hare"]`
  })
}

test "a suspension in the middle of someone's labelling changes nothing, once it has ended" {
  with_taxa(three_species, admin => {
    id = add_two_pictures(admin)
    _ = (open_round(admin), enroll_saying(admin, ["ann", "bo"], "badger"))
    (cy, pause) = (enroll(admin, "cy"), each(0..3))
    var client = copy cy.client
    for turn in 0..2 {
      assignment = client.post("/assignments", "")
      if turn == pause {
        suspend(admin, [cy])
        let_back_in(admin, [cy])
        client = log_in("cy")
      }

      said = if assignment.text_at("image") == "new.jpg" { "badger" } else { "fox" }
      expect answer(client, assignment, said).status() == 204
    }

    _ = close_round(admin, 1)
    expect standing_of(admin, id) == "settled badger 99%, rounds 1"
  })
}

test "when a suspension races with closing, the picture stays as it is once that's acknowledged" {
  set_time_limit(120s)
  with_taxa(three_species, admin => {
    id = add_two_pictures(admin)
    _ = open_round(admin)
    people = enroll_saying(admin, ["ann", "bo", "cy"], "badger")
    delay = each(0s, 1s, 2s)
    seen = simulate(only: [], () => tasks.map_index(2, task => {
      if task == 0 { return admin.post("/rounds/1/close", "").text_at("status") }
      wait(delay)
      suspend(admin, people[..1])
      result_of(admin, id)
    }))

    _ = close_round(admin, 1)
    expect result_of(admin, id) == seen[1]
  })
}
