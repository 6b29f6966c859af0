// Scenes that run the whole server.
import json
import tasks
import server/access_test { Customer }
import server/request_search
import server/scenarios { Reply, TestClient, anonymous, kill, move_clock, start, wait }
import server/two_worlds
import ./scenes {
  Person, add_picture, add_taxa, add_two_pictures, answer, close_round, enroll, label_all, log_in,
  open_round, set_role, sign_up, ungrouped_list, usual_list, with_server, with_taxa,
}

test "a coordinator adds groups and species, which survive a crash" with scenarios {
  with_server(() => {
    admin = log_in("admin")
    deer = `{"id":"deer","name":"Deer","kind":"group"}`
    expect enroll(admin, "ann", "expert").client.post("/taxa", deer).status() == 403
    expect admin.post("/taxa", deer).status() == 201

    kill()
    start([])
    expect admin.post("/taxa", deer).status() == 409
    roe = admin.post("/taxa", `{"id":"roe","name":"Roe deer","kind":"species","parent":"deer"}`)
    expect roe.text_at("parent") == "deer"
  })
}

test "a role is raised by a coordinator, up to their own, and never lowered" with scenarios {
  with_server(() => {
    admin = log_in("admin")
    (cy, ann) = (enroll(admin, "cy", "coordinator").client, sign_up("ann"))
    expect set_role(ann.client, ann, "volunteer") == 403
    expect set_role(cy, ann, "admin") == 403
    expect set_role(cy, ann, "expert") == 204
    expect set_role(cy, ann, "volunteer") == 409
    expect set_role(admin, ann, "applicant") == 409

    first = cy.get("/members?limit=2")
    expect first.text_at("items.0.role") == "admin"
    expect cy.get("/members?from={first.text_at("next")}").text_at("items.0.role") == "expert"
  })
}

test "a suspended member is shut out until they're reinstated" with scenarios {
  with_server(() => {
    admin = log_in("admin")
    cy = enroll(admin, "cy", "coordinator")
    expect admin.put("/members/{cy.id}/suspension", "").status() == 204
    expect cy.client.get("/members").status() == 401
    expect admin.get("/members").json_at("items.1.is_suspended") == "true"

    expect admin.delete("/members/{cy.id}/suspension").status() == 204
    expect log_in("cy").get("/members").status() == 200
  })
}

test "volunteers read the list of taxa, and a coordinator keeps the rare list" with scenarios {
  with_taxa(usual_list, admin => {
    ann = enroll(admin, "ann").client
    expect sign_up("bo").client.get("/taxa").status() == 403
    expect ann.get("/taxa").int_at("items.size") == 7

    expect ann.put("/taxa/badger/rare", `{"is_rare":true}`).status() == 403
    expect admin.put("/taxa/deer/rare", `{"is_rare":true}`).status() == 400
    expect admin.put("/taxa/yeti/rare", `{"is_rare":true}`).status() == 404
    expect admin.put("/taxa/badger/rare", `{"is_rare":true}`).status() == 204
    expect ann.get("/taxa").json_at("items.0")
      == `{"id":"badger","name":"Badger","kind":"species","is_rare":true}`
  })
}

test "experts see the pictures, and volunteers don't" with scenarios {
  with_taxa(usual_list, admin => {
    (eve, ann) = (enroll(admin, "eve", "expert").client, enroll(admin, "ann").client)
    known = add_picture(admin, "a.jpg", "fox")
    new = `{"pictures":[{"image":"b.jpg","camera":"Oak","taken_at":"2027-01-02T03:04:05Z"}]}`
    expect admin.post("/pictures", new).status() == 201

    expect eve.get("/pictures/{known}").text_at("taxon") == "fox"
    expect eve.get("/pictures").int_at("items.size") == 2
    waiting = eve.get("/pictures?status=waiting")
    expect waiting.int_at("items.size") == 1 and waiting.text_at("items.0.camera") == "Oak"
    expect ann.get("/pictures").status() == 403 and ann.get("/pictures/{known}").status() == 403
  })
}

test "a batch with a repeated image or an unknown species adds nothing" with scenarios {
  with_server(() => {
    admin = log_in("admin")
    repeated = admin.post("/pictures", `{"pictures":[{"image":"a.jpg"},{"image":"a.jpg"}]}`)
    expect repeated.status() == 409 and repeated.text_at("field") == "pictures[1].image"
    unknown = `{"pictures":[{"image":"a.jpg"},{"image":"b.jpg","identified_as":"yeti"}]}`
    expect admin.post("/pictures", unknown).status() == 400
    expect admin.get("/pictures").int_at("items.size") == 0
  })
}

test "one round is open at a time" with scenarios {
  with_taxa(usual_list, admin => {
    _ = add_two_pictures(admin)
    expect admin.post("/rounds", `{"policy":{"threshold_percent":50}}`).status() == 400

    opening = `{"policy":{"threshold_percent":90}}`
    statuses =
      simulate(only: [], () => tasks.map_index(2, _ => admin.post("/rounds", opening).status()))
    expect statuses.sorted() == [201, 409]
    expect admin.get("/rounds").int_at("items.size") == 1
    expect admin.get("/rounds/1").int_at("policy.threshold_percent") == 90
    expect enroll(admin, "ann").client.get("/rounds/1").status() == 403
  })
}

// ## Labelling

test "a volunteer holds one picture until they answer, and labels each once" with scenarios {
  with_taxa(usual_list, admin => {
    _ = add_two_pictures(admin)
    (ann, bo) = (enroll(admin, "ann").client, enroll(admin, "bo").client)
    expect ann.post("/assignments", "").status() == 204
    _ = open_round(admin)

    first = ann.post("/assignments", "")
    expect ann.post("/assignments", "").body == first.body
    expect answer(bo, first, "fox").text_at("error") == "not_assigned"
    expect answer(ann, first, "deer").status() == 400 and answer(ann, first, "yeti").status() == 400
    expect ann.post("/answers", `{"round":1,"slot":0}`).status() == 400
    expect answer(ann, first, none).status() == 204
    expect answer(ann, first, "fox").status() == 409

    rest = label_all(ann, _ => "fox")
    expect rest.size == 1 and rest[0] != first.text_at("image")
    expect admin.get("/rounds/1").int_at("answers") == 2
  })
}

test "only volunteers label, even if one is promoted while their answer is on its way"
    with scenarios {
  with_taxa(usual_list, admin => {
    _ = (add_two_pictures(admin), open_round(admin))
    expect admin.post("/assignments", "").status() == 403
    expect sign_up("bo").client.post("/assignments", "").status() == 403

    ann = enroll(admin, "ann")
    assignment = ann.client.post("/assignments", "")
    statuses = tasks.map_index(2, task => {
      if task == 0 {
        return answer(ann.client.with_slow_body(10s), assignment, "fox").status()
      }

      wait(1s)
      set_role(admin, ann, "expert")
    })

    expect statuses == [403, 204]
  })
}

test "of two answers sent at once, one counts" with scenarios {
  with_taxa(usual_list, admin => {
    _ = (add_two_pictures(admin), open_round(admin))
    ann = enroll(admin, "ann").client
    assignment = ann.post("/assignments", "")
    species: List<Text> = ["fox", "roe"]
    statuses =
      simulate(only: [], () => tasks.map(species, id => answer(ann, assignment, id).status()))
    expect statuses.sorted() == [204, 409]
    expect admin.get("/rounds/1").int_at("answers") == 1
  })
}

test "volunteers who label at once fill each picture's places, and no more" with scenarios {
  with_taxa(usual_list, admin => {
    _ = (add_two_pictures(admin), open_round(admin, `{"policy":{"answers_per_picture":2}}`))
    volunteers = enroll_all(admin, ["ann", "bo", "cy"])
    seen = simulate(only: [], () => tasks.map(volunteers, client => label_all(client, _ => "fox")))
    expect seen.all(images => Set.of(images).size == images.size)
    expect seen.flat_map(images => images).sorted()
      == ["known.jpg", "known.jpg", "new.jpg", "new.jpg"]
  })
}

// ## Closing

test "closing learns what each volunteer confuses, and only experts can read that" with scenarios {
  with_taxa(usual_list, admin => {
    _ = (add_two_pictures(admin), add_picture(admin, "fallow.jpg", "fallow"))
    ann = enroll(admin, "ann")
    round = open_round(admin, `{"known":2}`)
    _ = label_all(ann.client, image => if image == "known.jpg" { "fox" } else { "roe" })
    expect admin.get("/members/{ann.id}/record").int_at("marked") == 0

    for _ in 0..2 { _ = close_round(admin, round) }
    expect admin.get("/members/{ann.id}/record").body
      == `{"marked":2,"right":1,"confusions":[{"shown":"fallow","said":"roe","count":1}]}`
    expect ann.client.get("/members/{ann.id}/record").status() == 403
  })
}

test "a later round deals a volunteer only what they haven't labelled" with scenarios {
  with_taxa(usual_list, admin => {
    _ = (add_two_pictures(admin), open_round(admin))
    ann = enroll(admin, "ann").client
    expect answer(ann, ann.post("/assignments", ""), "fox").status() == 204
    unanswered = ann.post("/assignments", "")
    _ = close_round(admin, 1)
    expect answer(ann, unanswered, "fox").text_at("error") == "round_over"
    expect ann.post("/assignments", "").status() == 204

    _ = open_round(admin)
    expect label_all(ann, _ => "fox") == [unanswered.text_at("image")]
  })
}

// Has the volunteers label all that they're dealt. An image's name lists what each of them says, as
// in "roe fox -", where a hyphen is a pass. They all get known.jpg right.
fn label_as_named(volunteers: [TestClient], first: Int = 0) {
  for index, volunteer in volunteers {
    _ = label_all(volunteer, image => {
      said = if image == "known.jpg" { "fox" } else { image.words().list()[first + index] }
      if said == "-" { none } else { said }
    })
  }
}

fn enroll_all(admin: TestClient, names: [Str]) -> List<TestClient> {
  names.map(name => enroll(admin, name).client)
}

// Such as "settled deer" or "referred undecided".
fn result_of(admin: TestClient, id: Str) -> Text {
  picture = json.parse(admin.get("/pictures/{id}").body)
  ["status", "taxon", "reason"].filter_map(field => picture.at(field).opt_text()).join(" ")
}

test "a picture is settled as a species or a group, returned, or sent to an expert" with scenarios {
  with_taxa(usual_list, admin => {
    _ = add_picture(admin, "known.jpg", "fox")
    cases = [
      ("roe roe roe roe", "settled roe"),
      ("roe fallow roe fallow", "settled deer"),
      ("fox badger fox badger", "waiting"),
      ("fox fox - -", "waiting"),
      ("fox fox fox wildcat", "referred rare_report"),
    ]

    ids = cases.map(case => add_picture(admin, case.0))
    round = open_round(admin)
    label_as_named(enroll_all(admin, ["ann", "bo", "cy", "di"]))
    expect close_round(admin, round).json_at("totals") == `{"settled":2,"returned":2,"referred":1}`
    expect ids.map(id => result_of(admin, id)) == cases.map(case => Text(case.1))
    expect admin.get("/pictures/{ids[1]}").text_at("kind") == "group"
    expect admin.get("/pictures/{ids[1]}").int_at("confidence_percent") >= 95

    slots = admin.get("/rounds/{round}/pictures")
    expect List.filled_by(6, i => slots.text_at("items.{i}.outcome")).sorted()
      == ["known", "referred", "returned", "returned", "settled", "settled"]
  })
}

test "a returned picture keeps its answers, and goes to an expert after its last round"
    with scenarios {
  with_taxa(usual_list, admin => {
    _ = add_picture(admin, "known.jpg", "fox")
    ids = ["fox fox - fox", "fox badger roe -", "- - - -"].map(image => add_picture(admin, image))
    volunteers = enroll_all(admin, ["ann", "bo", "cy", "di"])
    two_rounds = `{"policy":{"max_rounds":2}}`

    // Rounds that nobody takes part in don't count.
    for _ in 0..2 { _ = close_round(admin, open_round(admin, two_rounds)) }
    _ = open_round(admin, two_rounds)
    label_as_named(volunteers[..3])
    expect close_round(admin, 3).int_at("totals.returned") == 3

    _ = open_round(admin, two_rounds)
    label_as_named(volunteers[3..], first: 3)
    _ = close_round(admin, 4)
    expect ids.map(id => result_of(admin, id))
      == ["settled fox", "referred undecided", "referred undecided"]
  })
}

test "a picture that everyone calls a fox isn't settled as birds, for a long list of them"
    with scenarios {
  set_time_limit(120s)
  with_taxa("{ungrouped_list}; birds: 200", admin => {
    for species in ["badger", "roe", "stoat", "hare"] {
      for i in 0..10 { _ = add_picture(admin, "{species}-{i}.jpg", species) }
    }

    id = add_picture(admin, "new.jpg")
    _ = open_round(admin, `{"known":40}`)
    for volunteer in enroll_all(admin, ["ann", "bo", "cy"]) {
      expect label_all(volunteer, _ => "fox").size == 41
    }

    expect close_round(admin, 1).int_at("totals.returned") == 1
    expect result_of(admin, id) == "waiting"
  })
}

test "two birds start with one share between them, and an empty group with none" with scenarios {
  with_taxa("birds: crow rook; fox badger; bats:", admin => {
    id = add_two_pictures(admin)
    _ = open_round(admin, `{"policy":{"min_answers":1,"threshold_percent":51}}`)
    _ = label_all(enroll(admin, "ann").client, image => if image == "new.jpg" {
      "fox"
    } else {
      none
    })

    _ = close_round(admin, 1)

    // That's 5/8 × 1/3, out of that and 1/8 × 1/3 for the badger and 1/8 × 1/6 for each bird.
    expect result_of(admin, id) == "settled fox"
    expect admin.get("/pictures/{id}").int_at("confidence_percent") == 71
  })
}

test "a newcomer can give a returned picture the answer that it lacks" with scenarios {
  with_taxa(ungrouped_list, admin => {
    id = add_two_pictures(admin)
    regulars = enroll_all(admin, ["ann", "bo"])
    policy = each(`{}`, `{"policy":{"answers_per_picture":2}}`)
    _ = open_round(admin, policy)
    for regular in regulars { _ = label_all(regular, _ => "fox") }
    expect close_round(admin, 1).int_at("totals.returned") == 1

    _ = open_round(admin, policy)
    for regular in regulars { expect regular.post("/assignments", "").status() == 204 }
    expect label_all(enroll(admin, "cy").client, _ => "fox").has("new.jpg")
    _ = close_round(admin, 2)
    expect result_of(admin, id) == "settled fox"
  })
}

// ## Suspended members

const three_species = "fox badger hare"

// Enrolls volunteers who call new.jpg this species, and get the known picture right.
fn enroll_saying(admin: TestClient, names: [Str], species: Str) -> List<Person> {
  people = names.map(name => enroll(admin, name))
  for person in people {
    images = label_all(person.client, image => if image == "new.jpg" { species } else { "fox" })
    expect images.has("new.jpg")
  }

  people
}

fn suspend(admin: TestClient, people: [Person]) {
  for person in people {
    expect admin.put("/members/{person.id}/suspension", "").status() == 204
  }
}

fn let_back_in(admin: TestClient, people: [Person]) {
  for person in people {
    expect admin.delete("/members/{person.id}/suspension").status() == 204
  }
}

// Such as "settled badger 99%, rounds 1".
fn standing_of(admin: TestClient, id: Str) -> Text {
  picture = json.parse(admin.get("/pictures/{id}").body)
  confidence = if picture.at("confidence_percent").opt_int() is some(n) { " {n}%" } else { "" }
  "{result_of(admin, id)}{confidence}, rounds {picture.at("rounds").int()}"
}

test "suspended members' answers settle nothing, and none is erased" with scenarios {
  with_taxa(three_species, admin => {
    id = add_two_pictures(admin)
    _ = open_round(admin)
    people = enroll_saying(admin, ["ann", "bo", "cy"], "badger")
    suspend(admin, people)
    expect close_round(admin, 1).int_at("answers") == 6
    expect standing_of(admin, id) == "waiting, rounds 1"

    answers = json.parse(admin.get("/pictures/{id}/answers").body)
    expect answers.at("items").items().map(item => Text(item.at("species").text()))
      == ["badger", "badger", "badger"]
    record = admin.get("/members/{people[0].id}/record")
    expect (record.int_at("marked"), record.int_at("right")) == (1, 1)
  })
}

test "a suspension that ends before closing, or begins after it, changes nothing" with scenarios {
  with_taxa(three_species, admin => {
    id = add_two_pictures(admin)
    _ = open_round(admin)
    people = enroll_saying(admin, ["ann", "bo", "cy"], "badger")
    suspend(admin, people)
    let_back_in(admin, people)
    _ = close_round(admin, 1)
    expect standing_of(admin, id) == "settled badger 99%, rounds 1"

    suspend(admin, people)
    expect standing_of(admin, id) == "settled badger 99%, rounds 1"
    _ = (add_picture(admin, "next.jpg"), close_round(admin, open_round(admin)))
    expect standing_of(admin, id) == "settled badger 99%, rounds 1"
  })
}

test "suspended members' answers carry no weight against the others'" with scenarios {
  with_taxa(three_species, admin => {
    id = add_two_pictures(admin)
    _ = open_round(admin)
    cheats = enroll_saying(admin, ["ann", "bo"], "badger")
    _ = enroll_saying(admin, ["cy", "di", "ed"], "hare")
    suspend(admin, cheats)
    _ = close_round(admin, 1)
    expect standing_of(admin, id) == "settled hare 99%, rounds 1"
  })
}

test "their answers from an earlier round are passes too, even if they've been promoted since"
    with scenarios {
  with_taxa(three_species, admin => {
    id = add_two_pictures(admin)
    _ = open_round(admin)
    people = enroll_saying(admin, ["ann", "bo"], "badger")
    _ = close_round(admin, 1)
    role = each("volunteer", "expert")
    for person in people { expect set_role(admin, person, role) == 204 }
    suspend(admin, people)

    _ = (open_round(admin), enroll_saying(admin, ["cy"], "badger"), close_round(admin, 2))
    expect standing_of(admin, id) == "waiting, rounds 1"
  })
}

test "a member's answers count again once they're let back in" with scenarios {
  with_taxa(three_species, admin => {
    id = add_two_pictures(admin)
    _ = open_round(admin)
    people = enroll_saying(admin, ["ann", "bo", "cy"], "badger")
    suspend(admin, people[..1])
    _ = close_round(admin, 1)
    expect result_of(admin, id) == "waiting"

    let_back_in(admin, people[..1])
    _ = close_round(admin, open_round(admin))
    expect standing_of(admin, id) == "settled badger 99%, rounds 2"
  })
}

test "a suspended member's answer still helps a round to count" with scenarios {
  with_taxa(three_species, admin => {
    id = add_two_pictures(admin)
    _ = open_round(admin, `{"policy":{"max_rounds":1}}`)
    suspend(admin, enroll_saying(admin, ["ann", "bo", "cy"], "badger")[..1])
    _ = close_round(admin, 1)
    expect result_of(admin, id) == "referred undecided"
  })
}

test "a round reserves a place for the answer of one who is suspended as it opens, and keeps it"
    with scenarios {
  with_taxa(three_species, admin => {
    id = add_two_pictures(admin)
    _ = open_round(admin)
    people = enroll_saying(admin, ["ann", "bo", "cy"], "badger")
    suspend(admin, people[..1])
    _ = (close_round(admin, 1), open_round(admin, `{"policy":{"answers_per_picture":2}}`))
    (is_let_back_in, percent) = each((false, 98), (true, 99))
    if is_let_back_in { let_back_in(admin, people[..1]) }

    for person in people[1..] {
      expect person.client.post("/assignments", "").status() == 204
    }

    expect label_all(enroll(admin, "di").client, _ => "badger") == ["new.jpg"]
    expect enroll(admin, "ed").client.post("/assignments", "").status() == 204
    _ = close_round(admin, 2)
    expect standing_of(admin, id) == "settled badger {percent}%, rounds 2"
  })
}

test "it reserves none for one who is suspended after it has opened" with scenarios {
  with_taxa(three_species, admin => {
    _ = add_two_pictures(admin)
    _ = open_round(admin)
    people = enroll_saying(admin, ["ann", "bo"], "badger") + enroll_saying(admin, ["cy"], "hare")
    expect close_round(admin, 1).int_at("totals.returned") == 1
    _ = open_round(admin, `{"policy":{"answers_per_picture":2}}`)
    suspend(admin, people[..1])

    for person in people[1..] {
      expect person.client.post("/assignments", "").status() == 204
    }

    expect enroll(admin, "di").client.post("/assignments", "").status() == 204
  })
}

test "a suspended member's rare report still goes to an expert, whenever it's listed"
    with scenarios {
  with_taxa(three_species, admin => {
    id = add_two_pictures(admin)
    _ = (open_round(admin), enroll_saying(admin, ["ann", "bo", "cy"], "badger"))
    suspend(admin, enroll_saying(admin, ["di"], "hare"))
    (is_listed_first, expected) = each((true, "referred rare_report"), (false, "settled badger"))
    if not is_listed_first { _ = close_round(admin, 1) }
    expect admin.put("/taxa/hare/rare", `{"is_rare":true}`).status() == 204
    _ = close_round(admin, 1)

    expect result_of(admin, id) == expected and referred_images(admin) == ["new.jpg"]
    expect admin.get("/referrals").json_at("items.0.rare_reports") == `["hare"]`
  })
}

test "a suspension in the middle of someone's labelling changes nothing, once it has ended"
    with scenarios {
  with_taxa(three_species, admin => {
    id = add_two_pictures(admin)
    _ = (open_round(admin), enroll_saying(admin, ["ann", "bo"], "badger"))
    (cy, pause) = (enroll(admin, "cy"), each(0..3))
    var client = copy cy.client
    for turn in 0..2 {
      assignment = client.post("/assignments", "")
      if turn == pause {
        suspend(admin, [cy])
        let_back_in(admin, [cy])
        client = log_in("cy")
      }

      said = if assignment.text_at("image") == "new.jpg" { "badger" } else { "fox" }
      expect answer(client, assignment, said).status() == 204
    }

    _ = close_round(admin, 1)
    expect standing_of(admin, id) == "settled badger 99%, rounds 1"
  })
}

test "when a suspension races with closing, the picture stays as it is once that's acknowledged"
    with scenarios {
  set_time_limit(120s)
  with_taxa(three_species, admin => {
    id = add_two_pictures(admin)
    _ = open_round(admin)
    people = enroll_saying(admin, ["ann", "bo", "cy"], "badger")
    delay = each(0s, 1s, 2s)
    seen = simulate(only: [], () => tasks.map_index(2, task => {
      if task == 0 { return admin.post("/rounds/1/close", "").text_at("status") }
      wait(delay)
      suspend(admin, people[..1])
      result_of(admin, id)
    }))

    _ = close_round(admin, 1)
    expect result_of(admin, id) == seen[1]
  })
}

// ## Experts

fn referred_images(expert: TestClient, limit: Int = 100) -> List<Text> {
  var images = List<Text>(), from = ""
  loop {
    page = json.parse(expert.get("/referrals?limit={limit}&from={from}").body)
    for item in page.at("items").items() { images.push(item.at("image").text()) }
    from = page.at("next").opt_text() else return images
  }
}

fn identify(expert: TestClient, id: Str, taxon: Str) -> Reply {
  expert.put("/pictures/{id}/identification", json.object().put("taxon", taxon).finish())
}

test "an expert reads the answers once the round has closed, and has the last word" with scenarios {
  with_taxa(usual_list, admin => {
    id = add_two_pictures(admin)
    (ann, eve) = (enroll(admin, "ann"), enroll(admin, "eve", "expert").client)
    _ = open_round(admin)
    _ = label_all(ann.client, image => if image == "new.jpg" { "wildcat" } else { "fox" })
    expect eve.get("/pictures/{id}/answers").int_at("items.size") == 0
    expect referred_images(eve).is_empty()

    _ = close_round(admin, 1)
    expect eve.get("/pictures/{id}/answers").text_at("items.0.volunteer") == ann.id
    expect eve.get("/referrals").json_at("items.0.rare_reports") == `["wildcat"]`
    expect ann.client.get("/pictures/{id}/answers").status() == 403
    expect identify(ann.client, id, "wildcat").status() == 403
    expect identify(eve, id, "yeti").status() == 400

    expect identify(eve, id, "wildcat").status() == 200
    expect result_of(eve, id) == "identified wildcat" and referred_images(eve).is_empty()
    expect eve.get("/members/{ann.id}/record").int_at("marked") == 1
  })
}

test "a rare report on an identified picture goes to an expert, unless it agrees" with scenarios {
  with_taxa(usual_list, admin => {
    id = add_two_pictures(admin)
    _ = (add_picture(admin, "wildcat.jpg", "wildcat"), open_round(admin, `{"known":2}`))
    _ = label_all(enroll(admin, "ann").client, _ => "wildcat")

    // The expert can't have seen the report, which is still sealed.
    expect identify(admin, id, "deer").status() == 200
    _ = close_round(admin, 1)
    expect referred_images(admin) == ["known.jpg", "new.jpg"]
    expect result_of(admin, id) == "identified deer"
  })
}

// Opens a round in which a volunteer reports each of these species of new.jpg, and returns its id.
fn report_in_open_round(admin: TestClient, reports: [Text]) -> Text {
  id = add_two_pictures(admin)
  _ = open_round(admin)
  for at, species in reports {
    volunteer = enroll(admin, "volunteer{at}").client
    _ = label_all(volunteer, image => if image == "new.jpg" { species } else { "fox" })
  }

  id
}

test "an expert can't clear a rare report that they weren't shown" with scenarios {
  with_taxa(ungrouped_list, admin => {
    id = report_in_open_round(admin, ["wildcat"])
    _ = close_round(admin, 1)
    refusal = admin.put("/pictures/{id}/identification", `{"taxon":"fox"}`)
    expect refusal.status() == 409 and refusal.text_at("error") == "unseen_report"
    expect result_of(admin, id) == "referred rare_report" and referred_images(admin) == ["new.jpg"]

    seen = `{"taxon":"fox","rare_reports":["wildcat"]}`
    expect admin.put("/pictures/{id}/identification", seen).status() == 200
    expect referred_images(admin).is_empty()
  })
}

test "an expert has to list or agree with each of the rare reports" with scenarios {
  with_taxa(ungrouped_list, admin => {
    id = report_in_open_round(admin, ["wildcat", "stoat"])
    expect admin.put("/taxa/stoat/rare", `{"is_rare":true}`).status() == 204
    _ = close_round(admin, 1)
    bodies = [
      `{"taxon":"wildcat"}`,
      `{"taxon":"fox","rare_reports":["stoat"]}`,
      `{"taxon":"wildcat","rare_reports":["hare","stoat"]}`,
    ]

    expect bodies.map(body => admin.put("/pictures/{id}/identification", body).status())
      == [409, 409, 200]
  })
}

test "the refusal names just the reports that the expert hasn't seen" with scenarios {
  with_taxa(ungrouped_list, admin => {
    id = report_in_open_round(admin, ["wildcat", "stoat", "hare", "roe", "badger"])
    _ = close_round(admin, 1)
    for rare in ["stoat", "hare", "roe"] {
      expect admin.put("/taxa/{rare}/rare", `{"is_rare":true}`).status() == 204
    }

    body = `{"taxon":"roe","rare_reports":["hare","No such species","hare"]}`
    expect admin.put("/pictures/{id}/identification", body).text_at("message")
      == "it has rare reports that you didn't list: stoat, wildcat"
  })
}

test "a sealed report causes no refusal, and reaches the queue at closing" with scenarios {
  with_taxa(ungrouped_list, admin => {
    id = report_in_open_round(admin, ["wildcat"])
    identified = admin.put("/pictures/{id}/identification", `{"taxon":"fox"}`)
    expect identified.status() == 200 and identified.json_at("rare_reports") == "[]"
    _ = close_round(admin, 1)
    expect referred_images(admin) == ["new.jpg"]
    expect admin.get("/referrals").json_at("items.0.rare_reports") == `["wildcat"]`
  })
}

test "listing a species as rare sends its earlier reports to an expert" with scenarios {
  with_taxa(usual_list, admin => {
    _ = add_picture(admin, "known.jpg", "fox")
    images: List<Text> = [
      "fox fox fox badger",
      "fox fox fox wildcat",
      "fox fox fox fox",
      "badger wildcat - -",
    ]
    ids = images.map(image => add_picture(admin, image))
    _ = open_round(admin, `{"policy":{"threshold_percent":90}}`)
    label_as_named(enroll_all(admin, ["ann", "bo", "cy", "di"]))
    _ = close_round(admin, 1)
    expect result_of(admin, ids[0]) == "settled fox"
    expect referred_images(admin) == [images[1], images[3]]

    expect admin.put("/taxa/badger/rare", `{"is_rare":true}`).status() == 204
    for limit in 1..=4 {
      expect referred_images(admin, limit) == [images[0], images[1], images[3]]
    }
  })
}

test "correcting a known picture corrects the records that were marked against it" with scenarios {
  with_taxa(usual_list, admin => {
    id = add_picture(admin, "mistaken.jpg", "roe")
    _ = (add_picture(admin, "new.jpg"), open_round(admin))
    ann = enroll(admin, "ann")
    _ = (label_all(ann.client, _ => "sika"), close_round(admin, 1))

    for (taxon, marked, right) in [("roe", 1, 0), ("deer", 0, 0), ("sika", 1, 1), ("fox", 1, 0)] {
      expect identify(admin, id, taxon).status() == 200
      record = admin.get("/members/{ann.id}/record")
      expect (record.int_at("marked"), record.int_at("right")) == (marked, right)
    }
  })
}

// ## Sightings

const four_species = "deer: roe sika; fox wildcat!"

// `time` is such as "10:25:00".
fn at(time: Str) -> Text { "2027-01-05T{time}Z" }

// Adds a picture whose image is its camera and time, such as "a 10:25:00". With no `taxon`, it's a
// waiting one.
fn add_taken(admin: TestClient, time: Str, taxon: Str?, camera: Str = "a") -> Text {
  picture = json.object()
    .put("image", "{camera} {time}")
    .put("camera", camera)
    .put("taken_at", at(time))
    .put("identified_as", taxon)
  admin.post("/pictures", `{"pictures":[` + picture.finish() + "]}").text_at("ids.0")
}

// Each sighting on every page, as in "a roe 10:00:00-11:00:00 3", with a "?" if it's doubtful.
fn sightings_for(expert: TestClient, query: Str = "") -> List<Text> {
  var lines = List<Text>(), from = ""
  loop {
    page = json.parse(expert.get("/sightings?{query}&from={from}").body)
    for item in page.at("items").items() {
      times = ["start", "end"].map(field => Text(item.at(field).text()[11..19])).join("-")
      size = item.at("pictures").items().count()
      doubt = if item.at("is_doubtful").bool() { "?" } else { "" }
      lines.push("{item.at("camera").text()} {item.at("taxon").text()} {times} {size}{doubt}")
    }

    from = page.at("next").opt_text() else return lines
  }
}

fn pending_for(expert: TestClient, query: Str = "") -> Int {
  expert.get("/sightings/totals?{query}").int_at("pending")
}

test "a camera's pictures are one sighting until there's more than the gap between two"
    with scenarios {
  with_taxa(four_species, admin => {
    ids = ["11:30:01", "11:00:00", "10:30:00", "10:00:00"].map(
      time => add_taken(admin, time, "roe")
    )
    two: List<Text> = ["a roe 10:00:00-11:00:00 3", "a roe 11:30:01-11:30:01 1"]
    expect sightings_for(admin) == two
    expect admin.get("/sightings").json_at("items.0.pictures") == json.encode(ids[1..].reversed())
    expect sightings_for(admin, "gap_minutes=31") == ["a roe 10:00:00-11:30:01 4"]

    _ = add_taken(admin, "10:10:00", "roe", camera: "b")
    expect sightings_for(admin) == two + ["b roe 10:10:00-10:10:00 1"]
    expect sightings_for(admin, "camera=a") == two

    kill()
    start([])
    expect sightings_for(admin, "limit=1") == two + ["b roe 10:10:00-10:10:00 1"]
  })
}

test "deer among roes make one roe sighting, which the options never cut short" with scenarios {
  with_taxa(four_species, admin => {
    shown = [
      ("10:00", "deer"),
      ("10:20", "roe"),
      ("10:25", "fox"),
      ("10:45", "deer"),
      ("11:10", "roe"),
    ]
    for (time, taxon) in shown { _ = add_taken(admin, "{time}:00", taxon) }
    (roe, fox) = ("a roe 10:00:00-11:10:00 4", "a fox 10:25:00-10:25:00 1")
    expect sightings_for(admin) == [roe, fox]
    expect sightings_for(admin, "taxon=deer") == [roe]
    expect sightings_for(admin, "since={at("10:25:00")}") == [fox]
    expect sightings_for(admin, "until={at("10:25:00")}") == [roe]
    expect sightings_for(admin, "since=2027-01-05T11:25:00%2B01:00") == [fox]
  })
}

test "a deer joins the latest sighting that it fits" with scenarios {
  with_taxa(four_species, admin => {
    shown = [("10:00", "roe"), ("10:05", "sika"), ("10:10", "deer"), ("10:35", "roe")]
    for (time, taxon) in shown { _ = add_taken(admin, "{time}:00", taxon) }
    expect sightings_for(admin, each("", "limit=1"))
      == ["a roe 10:00:00-10:00:00 1", "a sika 10:05:00-10:10:00 2", "a roe 10:35:00-10:35:00 1"]
    expect admin.get("/sightings?limit=1").int_at("items.size") == 1
    expect admin.get("/sightings?limit=3").json_at("next") == "null"

    roe = `{"camera":"a","taxon":"roe","sightings":2,"pictures":2,"doubtful":0}`
    sika = `{"camera":"a","taxon":"sika","sightings":1,"pictures":2,"doubtful":0}`
    expect admin.get("/sightings/totals?limit=1").json_at("items") == "[{roe},{sika}]"
  })
}

test "a lone sika in a burst of roes is doubtful until an expert has looked" with scenarios {
  with_taxa(four_species, admin => {
    _ = add_picture(admin, "known.jpg", "fox")
    shown = Map.of_pairs([("0", "roe"), ("1", "sika"), ("2", "fox"), ("3", "roe")])
    ids = shown.keys().map(second => add_taken(admin, "10:00:0{second}", none))
    _ = open_round(admin)
    for volunteer in enroll_all(admin, ["ann", "bo", "cy", "di", "ed"]) {
      _ = label_all(volunteer, image => shown.get(image.last_bytes(1)) else "fox")
    }

    _ = close_round(admin, 1)
    roe = "a roe 10:00:00-10:00:03"
    (sika, fox) = ("a sika 10:00:01-10:00:01 1", "a fox 10:00:02-10:00:02 1")
    expect sightings_for(admin) == ["{roe} 2", "{sika}?", fox]
    expect sightings_for(admin, "taxon=sika&is_doubtful=true") == ["{sika}?"]
    expect sightings_for(admin, "is_doubtful=false") == ["{roe} 2", fox]
    expect admin.get("/sightings/totals?taxon=sika&is_doubtful=true").json_at("items")
      == `[{"camera":"a","taxon":"sika","sightings":1,"pictures":1,"doubtful":1}]`

    expect identify(admin, ids[1], "roe").status() == 200
    expect sightings_for(admin) == ["{roe} 3", fox]
    expect identify(admin, ids[1], "sika").status() == 200
    expect sightings_for(admin) == ["{roe} 2", sika, fox]
  })
}

test "a picture counts once closing has settled it, and no sooner" with scenarios {
  with_taxa(four_species, admin => {
    for time in ["10:00:00", "10:50:00"] { _ = add_taken(admin, time, "fox") }
    _ = add_taken(admin, "10:25:00", none)
    apart: List<Text> = ["a fox 10:00:00-10:00:00 1", "a fox 10:50:00-10:50:00 1"]
    queries = ["", "camera=b", "until={at("10:25:00")}", "since={at("10:25:00")}", "taxon=roe"]
    expect sightings_for(admin) == apart
    expect queries.map(query => pending_for(admin, query)) == [1, 0, 0, 1, 1]

    _ = open_round(admin, `{"known":2}`)
    for volunteer in enroll_all(admin, ["ann", "bo", "cy"]) { _ = label_all(volunteer, _ => "fox") }
    expect sightings_for(admin) == apart
    expect queries.map(query => pending_for(admin, query)) == [1, 0, 0, 1, 1]

    _ = close_round(admin, 1)
    expect sightings_for(admin) == ["a fox 10:00:00-10:50:00 3"] and pending_for(admin) == 0
  })
}

test "a settled picture doesn't count while it's in the experts' queue" with scenarios {
  with_taxa(four_species, admin => {
    (id, known) = (add_taken(admin, "10:00:00", none), add_taken(admin, "12:00:00", "roe"))
    _ = open_round(admin)
    for index, volunteer in enroll_all(admin, ["ann", "bo", "cy", "di", "ed"]) {
      _ = label_all(volunteer, image => {
        if image == "a 10:00:00" { "fox" } else if index == 0 { "wildcat" } else { "roe" }
      })
    }

    _ = close_round(admin, 1)
    expect result_of(admin, id) == "settled fox"
    expect admin.get("/referrals").text_at("items.0.id") == known
    (fox, roe) = ("a fox 10:00:00-10:00:00 1", "a roe 12:00:00-12:00:00 1")
    expect sightings_for(admin) == [fox, roe]

    expect admin.put("/taxa/fox/rare", `{"is_rare":true}`).status() == 204
    expect sightings_for(admin) == [roe] and pending_for(admin) == 1

    expect identify(admin, id, "fox").status() == 200
    expect sightings_for(admin) == [fox, roe] and pending_for(admin) == 0
  })
}

test "totals that are read while experts work count each picture once" with scenarios {
  with_taxa(four_species, admin => {
    ids = ["10:00:00", "10:10:00"].map(time => add_taken(admin, time, none))
    simulate(only: [], () => {
      _ = tasks.map_index(4, task => {
        if task < 2 {
          expect identify(admin, ids[task], "roe").status() == 200
        } else {
          totals = json.parse(admin.get("/sightings/totals").body)
          counted = totals.at("items").items().map(item => item.at("pictures").int()).sum()
          expect counted + totals.at("pending").int() == 2
        }
      })
    })

    expect sightings_for(admin) == ["a roe 10:00:00-10:10:00 2"]
  })
}

test "a picture with no camera or no time is in no sighting" with scenarios {
  with_taxa(four_species, admin => {
    pictures = [
      `{"image":"1","taken_at":"2027-01-05T10:00:00Z","identified_as":"fox"}`,
      `{"image":"2","camera":"","taken_at":"2027-01-05T10:00:00Z","identified_as":"fox"}`,
      `{"image":"3","camera":"a"}`,
    ]

    expect admin.post("/pictures", `{"pictures":[` + pictures.join(",") + "]}").status() == 201
    for query in ["", "camera=a", "camera="] {
      expect admin.get("/sightings?{query}").body == `{"items":[],"next":null}`
      expect admin.get("/sightings/totals?{query}").body == `{"items":[],"pending":0,"unplaced":3}`
    }
  })
}

test "sightings are for experts, and a bad option is refused" with scenarios {
  with_taxa(four_species, admin => {
    _ = add_taken(admin, "10:00:00", "fox")
    (eve, ann) = (enroll(admin, "eve", "expert").client, enroll(admin, "ann").client)
    path = each("/sightings", "/sightings/totals")
    expect ann.get(path).status() == 403
    bad: List<Text> = [
      "gap_minutes=0",
      "gap_minutes=1441",
      "gap_minutes=",
      "taxon=unicorn",
      "taxon=",
      "since=",
      "is_doubtful=maybe",
      "is_doubtful=",
      "is_doubtful=1",
      "is_doubtful=on",
      "is_doubtful=True",
      "since=yesterday",
      "until=2027-01-05",
      "since={at("10:00:01")}&until={at("10:00:00")}",
    ]

    expect bad.filter(query => eve.get("{path}?{query}").status() != 400) == []
    empty: List<Text> = [
      "camera=nowhere",
      "camera=A",
      "camera=",
      "camera={"a".repeat(20_000)}",
      "since={at("10:00:00")}&until={at("10:00:00")}",
    ]

    for query in empty { expect eve.get("{path}?{query}").int_at("items.size") == 0 }
    for query in [
      "gap_minutes=1",
      "gap_minutes=1440",
      "from=nonsense",
      "from={"a".repeat(20_000)}",
    ] {
      expect eve.get("{path}?{query}").int_at("items.size") == 1
    }
  })
}

// ## Failures

test "whatever fails, an acknowledged answer is kept, and counted once" with scenarios {
  with_taxa(usual_list, admin => {
    _ = (add_two_pictures(admin), open_round(admin))
    ann = enroll(admin, "ann").client
    assignment = ann.post("/assignments", "")
    reply = simulate(() => answer(ann, assignment, "fox"))
    if reply.end is :status(204) { expect admin.get("/rounds/1").int_at("answers") == 1 }

    _ = answer(ann, assignment, "fox")
    expect admin.get("/rounds/1").int_at("answers") == 1
  })
}

test "whatever fails while a round closes, each picture is decided once" with scenarios {
  set_time_limit(5m)
  with_taxa(usual_list, admin => {
    id = add_two_pictures(admin)
    ann = enroll(admin, "ann")
    _ = open_round(admin, `{"policy":{"min_answers":1,"threshold_percent":60}}`)
    _ = label_all(ann.client, _ => "fox")
    simulate(() => {
      _ = admin.post("/rounds/1/close", "")
      wait(2s)
    })

    expect close_round(admin, 1).json_at("totals") == `{"settled":1,"returned":0,"referred":0}`
    expect result_of(admin, id) == "settled fox"
      and admin.get("/pictures/{id}").int_at("rounds") == 1
    expect admin.get("/members/{ann.id}/record").int_at("marked") == 1
  })
}

test "a round goes on closing if the clock is set back" with scenarios {
  with_taxa(usual_list, admin => {
    _ = (add_two_pictures(admin), open_round(admin))
    expect admin.post("/rounds/1/close", "").status() == 202
    kill()
    move_clock(-24h)
    start([])
    _ = close_round(admin, 1)
  })
}

test "a round comes to the same end, however the clock moves between its steps" (hours: [i8; 4])
    with scenarios {
  set_time_limit(5m)
  with_taxa(usual_list, admin => {
    oldest = add_two_pictures(admin)
    ann = enroll(admin, "ann").client
    move_clock(1h * Int(hours[0]))
    _ = (add_picture(admin, "newer.jpg"), open_round(admin, `{"waiting":1}`))
    move_clock(1h * Int(hours[1]))
    expect label_all(ann, _ => "wildcat").size == 2
    move_clock(1h * Int(hours[2]))
    expect admin.post("/rounds/1/close", "").status() == 202
    move_clock(1h * Int(hours[3]))

    _ = close_round(admin, 1)
    expect result_of(admin, oldest) == "referred rare_report"
    expect open_round(admin) == 2
  })
}

test "an answer that races with closing is either counted or refused" with scenarios {
  with_taxa(usual_list, admin => {
    _ = (add_two_pictures(admin), open_round(admin))
    ann = enroll(admin, "ann").client
    assignment = ann.post("/assignments", "")
    replies = simulate(only: [], () => tasks.map_index(2, task => {
      if task == 0 { answer(ann, assignment, "wildcat") } else { admin.post("/rounds/1/close", "") }
    }))

    _ = close_round(admin, 1)
    expect [(204, 1), (409, 0)].has((replies[0].status(), referred_images(admin).size))
  })
}

// ## What each role can learn

// In these four, Ann and a guest try every route in two worlds, and must be sent the same in both.

test "a volunteer can't tell what another has answered, even after closing" with scenarios {
  set_time_limit(5m)
  two_worlds.run(with_server, worlds => {
    admin = log_in("admin")
    add_taxa(admin, usual_list)
    _ = (add_two_pictures(admin), open_round(admin))
    (ann, bo) = (enroll(admin, "ann").client, enroll(admin, "bo").client)
    assignment = bo.post("/assignments", "")
    _ = worlds.secretly_either(
      owner: admin,
      outsiders: [ann, anonymous()],
      () => answer(bo, assignment, "fox"),
      () => answer(bo, assignment, "badger"),
    )

    _ = (close_round(admin, 1), open_round(admin))
    expect label_all(ann, _ => "fox").size == 2
    try_listing_as_rare([ann, anonymous()])
  })
}

test "a volunteer can't tell whether a picture is known, or whether they got it right"
    with scenarios {
  set_time_limit(5m)
  two_worlds.run(with_server, worlds => {
    admin = log_in("admin")
    add_taxa(admin, usual_list)
    id = add_two_pictures(admin)
    _ = open_round(admin)
    ann = enroll(admin, "ann").client
    _ = worlds.secretly(
      owner: admin,
      outsiders: [ann, anonymous()],
      () => identify(admin, id, "roe"),
    )
    expect label_all(ann, _ => "fox").size == 2
    _ = close_round(admin, 1)
    try_listing_as_rare([ann, anonymous()])
  })
}

// Adds six waiting pictures, and returns their ids.
fn add_six_pictures(admin: TestClient) -> List<Text> {
  List.filled_by(6, i => add_picture(admin, "{i}.jpg"))
}

fn identify_all(expert: TestClient, ids: [Text], taxon: Str) -> Reply {
  for id in ids[1..] { expect identify(expert, id, taxon).status() == 200 }
  identify(expert, ids[0], taxon)
}

test "a volunteer can't tell which pictures were known when the round opened" with scenarios {
  set_time_limit(5m)
  two_worlds.run(with_server, worlds => {
    admin = log_in("admin")
    add_taxa(admin, usual_list)
    ids = add_six_pictures(admin)
    (ann, bo) = (enroll(admin, "ann").client, enroll(admin, "bo").client)
    _ = worlds.secretly_either(
      owner: admin,
      outsiders: [ann, bo],
      () => identify_all(admin, ids[..2], "fox"),
      () => identify_all(admin, ids[3..], "roe"),
    )

    _ = open_round(admin, `{"known":3}`)
    expect answer(bo, bo.post("/assignments", ""), "roe").status() == 204
    unanswered = bo.post("/assignments", "")
    expect label_all(ann, _ => "fox").size == 6
    _ = close_round(admin, 1)
    expect answer(bo, unanswered, "fox").text_at("error") == "round_over"
    try_listing_as_rare([ann, bo])
  })
}

test "a volunteer can't tell whether others agreed, passed or saw something rare" with scenarios {
  set_time_limit(5m)
  two_worlds.run(with_server, worlds => {
    admin = log_in("admin")
    add_taxa(admin, usual_list)
    _ = identify_all(admin, add_six_pictures(admin)[..2], "fox")
    _ = open_round(admin, `{"known":2,"policy":{"answers_per_picture":3,"min_answers":2}}`)
    [ann, bo, cy] = enroll_all(admin, ["ann", "bo", "cy"]) else panic("there are three")
    expect answer(ann, ann.post("/assignments", ""), "fox").status() == 204
    _ = worlds.secretly_either(
      owner: admin,
      outsiders: [ann, anonymous()],
      () => label_in_turn([bo, cy], ["fox"]),
      () => label_in_turn([bo, cy], ["wildcat", none, "roe", "fox", "sika"]),
    )

    expect label_all(ann, _ => "fox").size == 5
    _ = close_round(admin, 1)
    try_listing_as_rare([ann, anonymous()])
  })
}

// Has each volunteer label six pictures, going round these answers. Returns the last reply.
fn label_in_turn(volunteers: [TestClient], answers: [Text?]) -> Reply {
  replies = List.filled_by(6 * volunteers.size, turn => {
    volunteer = volunteers[turn % volunteers.size]
    answer(volunteer, volunteer.post("/assignments", ""), answers[turn % answers.size])
  })

  expect replies.all(reply => reply.status() == 204)
  replies[replies.size - 1]
}

// two_worlds can't make up this request by itself.
fn try_listing_as_rare(outsiders: [TestClient]) {
  for outsider in outsiders { _ = outsider.put("/taxa/fox/rare", `{"is_rare":true}`) }
}

fn with_open_round(scene: fn()) {
  with_taxa(usual_list, admin => {
    _ = (add_two_pictures(admin), open_round(admin))
    scene()
  })
}

// The next two tests find each route by themselves, including any that's added later. They set up
// two customers, who here are two teams at the one trust, and so share everything.
fn set_up_team(name: Str) -> Customer {
  admin = log_in("admin")
  [coordinator, expert, volunteer] = ["coordinator", "expert", "volunteer"].map(role => {
    enroll(admin, "{name}-{role}", role).client
  }) else {
    panic("there are three roles")
  }

  taxon =
    json.object().put("id", name).put("name", name).put("kind", "species").put("parent", "deer")
  _ = coordinator.post("/taxa", taxon.finish())
  applicant = sign_up("{name}-applicant").client
  expect set_role(coordinator, sign_up("{name}-spare"), "volunteer") == 204
  _ = add_picture(coordinator, "{name}-known.jpg", "fox")
  id = add_picture(coordinator, "{name}-new.jpg")
  _ = close_round(coordinator, coordinator.get("/rounds").int_at("items.0.number"))
  first = open_round(coordinator)

  // A new volunteer's first slot is 0 whatever the shuffle, so this answer can be replayed.
  expect answer(volunteer, volunteer.post("/assignments", ""), "wildcat").status() == 204
  _ = (close_round(coordinator, first), identify(expert, id, "roe"))
  _ = (add_picture(coordinator, "{name}-next.jpg"), open_round(coordinator))
  _ = volunteer.post("/assignments", "")

  open_to_all = "/join /login /logout /healthz"
  Customer {
    people: [coordinator, expert, volunteer, applicant],
    refused: [
      (applicant, "/* except {open_to_all}"),
      (volunteer, "/* except {open_to_all} /taxa /assignments /answers"),
      (volunteer, "POST /taxa"),
      (expert, "POST PUT DELETE /* except {open_to_all} /pictures/:id/identification"),
      (expert, "/members"),
      (coordinator, "/assignments"),
      (coordinator, "/answers"),
    ],
  }
}

test "each role is refused the routes that aren't for it" with scenarios {
  set_time_limit(5m)
  access_test.run(with_open_round, set_up_team, [:shared("/*")])
}

test "no sequence of requests breaks a rule" (seed: request_search.Seed) with scenarios {
  set_time_limit(5m)
  request_search.run(with_open_round, seed, set_up_team)
}
