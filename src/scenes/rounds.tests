// Scenes in which rounds open and close, and pictures get their results.
import tasks
import server/scenarios
import ../scenes {
  add_picture, add_two_pictures, answer, close_round, enroll, enroll_all, label_all, label_as_named,
  open_round, result_of, standing_of, two_deer_list, ungrouped_list, usual_list, with_taxa,
}

with scenarios

test "one round is open at a time" {
  with_taxa(usual_list, admin => {
    _ = add_two_pictures(admin)
    expect admin.post("/rounds", `{"policy":{"threshold_percent":50}}`).status() == 400

    opening = `{"policy":{"threshold_percent":90}}`
    statuses =
      simulate(only: [], () => tasks.map_index(2, _ => admin.post("/rounds", opening).status()))
    expect statuses.sorted() == [201, 409]
    expect admin.get("/rounds").int_at("items.size") == 1
    expect admin.get("/rounds/1").int_at("policy.threshold_percent") == 90
    expect enroll(admin, "ann").client.get("/rounds/1").status() == 403
  })
}

test "rounds are listed newest first, a page at a time" {
  with_taxa(two_deer_list, admin => {
    _ = add_two_pictures(admin)
    for _ in 0..3 { _ = close_round(admin, open_round(admin)) }
    first = admin.get("/rounds?limit=2")
    expect first.int_at("items.size") == 2
    expect (first.int_at("items.0.number"), first.int_at("items.1.number")) == (3, 2)

    last = admin.get("/rounds?limit=2&from={first.text_at("next")}")
    expect last.int_at("items.size") == 1 and last.int_at("items.0.number") == 1
    expect last.json_at("next") == "null"
  })
}

test "closing learns what each volunteer confuses, and only experts can read that" {
  with_taxa(usual_list, admin => {
    _ = (add_two_pictures(admin), add_picture(admin, "fallow.jpg", "fallow"))
    ann = enroll(admin, "ann")
    round = open_round(admin, `{"known":2}`)
    _ = label_all(ann.client, image => if image == "known.jpg" { "fox" } else { "roe" })
    expect admin.get("/members/{ann.id}/record").int_at("marked") == 0

    for _ in 0..2 { _ = close_round(admin, round) }
    expect admin.get("/members/{ann.id}/record").body
      == `{"marked":2,"right":1,"confusions":[{"shown":"fallow","said":"roe","count":1}]}`
    expect ann.client.get("/members/{ann.id}/record").status() == 403
  })
}

test "a record leaves out passes, and lists the commonest confusions first" {
  with_taxa(two_deer_list, admin => {
    known = [
      ("roe", "sika"),
      ("roe", "sika"),
      ("roe", "sika"),
      ("sika", "roe"),
      ("sika", "roe"),
      ("fox", "badger"),
      ("hare", "hare"),
      ("badger", "-"),
    ]

    for at, (shown, said) in known { _ = add_picture(admin, "{said} {at}.jpg", shown) }
    _ = (add_picture(admin, "fox new.jpg"), open_round(admin, `{"known":8}`))
    ann = enroll(admin, "ann")
    label_as_named([ann.client])
    _ = close_round(admin, 1)

    record = admin.get("/members/{ann.id}/record")
    expect (record.int_at("marked"), record.int_at("right")) == (7, 1)
    confusions = [
      `{"shown":"roe","said":"sika","count":3}`,
      `{"shown":"sika","said":"roe","count":2}`,
      `{"shown":"fox","said":"badger","count":1}`,
    ]

    expect record.json_at("confusions") == "[{confusions.join(",")}]"
  })
}

test "a later round deals a volunteer only what they haven't labelled" {
  with_taxa(usual_list, admin => {
    _ = (add_two_pictures(admin), open_round(admin))
    ann = enroll(admin, "ann").client
    expect answer(ann, ann.post("/assignments", ""), "fox").status() == 204
    unanswered = ann.post("/assignments", "")
    _ = close_round(admin, 1)
    expect answer(ann, unanswered, "fox").text_at("error") == "round_over"
    expect ann.post("/assignments", "").status() == 204

    _ = open_round(admin)
    expect label_all(ann, _ => "fox") == [unanswered.text_at("image")]
  })
}

test "a picture is settled as a species or a group, returned, or sent to an expert" {
  with_taxa(usual_list, admin => {
    _ = add_picture(admin, "known.jpg", "fox")
    cases = [
      ("roe roe roe roe", "settled roe"),
      ("roe fallow roe fallow", "settled deer"),
      ("fox badger fox badger", "waiting"),
      ("fox fox - -", "waiting"),
      ("fox fox fox wildcat", "referred rare_report"),
    ]

    ids = cases.map(case => add_picture(admin, case.0))
    round = open_round(admin)
    label_as_named(enroll_all(admin, ["ann", "bo", "cy", "di"]))
    expect close_round(admin, round).json_at("totals") == `{"settled":2,"returned":2,"referred":1}`
    expect ids.map(id => result_of(admin, id)) == cases.map(case => Text(case.1))
    expect admin.get("/pictures/{ids[1]}").text_at("kind") == "group"
    expect admin.get("/pictures/{ids[1]}").int_at("confidence_percent") >= 95

    slots = admin.get("/rounds/{round}/pictures")
    expect List.filled_by(6, i => slots.text_at("items.{i}.outcome")).sorted()
      == ["known", "referred", "returned", "returned", "settled", "settled"]
  })
}

test "three answers against two can settle a picture" {
  with_taxa(two_deer_list, admin => {
    for i in 0..10 { _ = add_picture(admin, "known-{i}.jpg", "fox") }
    cases = [
      ("roe roe roe sika sika", "settled deer 99%, rounds 1"),
      ("fox fox fox badger badger", "settled fox 98%, rounds 1"),
      ("roe roe sika fox fox", "waiting, rounds 1"),
    ]

    ids = cases.map(case => add_picture(admin, case.0))
    _ = open_round(admin, `{"known":10}`)
    label_as_named(enroll_all(admin, ["ann", "bo", "cy", "di", "ed"]))
    _ = close_round(admin, 1)
    expect ids.map(id => standing_of(admin, id)) == cases.map(case => Text(case.1))
  })
}

test "a returned picture keeps its answers, and goes to an expert after its last round" {
  with_taxa(usual_list, admin => {
    _ = add_picture(admin, "known.jpg", "fox")
    ids = ["fox fox - fox", "fox badger roe -", "- - - -"].map(image => add_picture(admin, image))
    volunteers = enroll_all(admin, ["ann", "bo", "cy", "di"])
    two_rounds = `{"policy":{"max_rounds":2}}`

    // Rounds that nobody takes part in don't count.
    for _ in 0..2 { _ = close_round(admin, open_round(admin, two_rounds)) }
    _ = open_round(admin, two_rounds)
    label_as_named(volunteers[..3])
    expect close_round(admin, 3).int_at("totals.returned") == 3

    _ = open_round(admin, two_rounds)
    label_as_named(volunteers[3..], first: 3)
    _ = close_round(admin, 4)
    expect ids.map(id => result_of(admin, id))
      == ["settled fox", "referred undecided", "referred undecided"]
  })
}

test "a picture that everyone calls a fox isn't settled as birds, for a long list of them" {
  set_time_limit(120s)
  with_taxa("{ungrouped_list}; birds: 200", admin => {
    for species in ["badger", "roe", "stoat", "hare"] {
      for i in 0..10 { _ = add_picture(admin, "{species}-{i}.jpg", species) }
    }

    id = add_picture(admin, "new.jpg")
    _ = open_round(admin, `{"known":40}`)
    for volunteer in enroll_all(admin, ["ann", "bo", "cy"]) {
      expect label_all(volunteer, _ => "fox").size == 41
    }

    expect close_round(admin, 1).int_at("totals.returned") == 1
    expect result_of(admin, id) == "waiting"
  })
}

test "two birds start with one share between them, and an empty group with none" {
  with_taxa("birds: crow rook; fox badger; bats:", admin => {
    id = add_two_pictures(admin)
    _ = open_round(admin, `{"policy":{"min_answers":1,"threshold_percent":51}}`)
    _ = label_all(enroll(admin, "ann").client, image => if image == "new.jpg" {
      "fox"
    } else {
      none
    })

    _ = close_round(admin, 1)

    // That's 5/8 × 1/3, out of that and 1/8 × 1/3 for the badger and 1/8 × 1/6 for each bird.
    expect result_of(admin, id) == "settled fox"
    expect admin.get("/pictures/{id}").int_at("confidence_percent") == 71
  })
}

test "a newcomer can give a returned picture the answer that it lacks" {
  with_taxa(ungrouped_list, admin => {
    id = add_two_pictures(admin)
    regulars = enroll_all(admin, ["ann", "bo"])
    policy = each(`{}`, `{"policy":{"answers_per_picture":2}}`)
    _ = open_round(admin, policy)
    for regular in regulars { _ = label_all(regular, _ => "fox") }
    expect close_round(admin, 1).int_at("totals.returned") == 1

    _ = open_round(admin, policy)
    for regular in regulars { expect regular.post("/assignments", "").status() == 204 }
    expect label_all(enroll(admin, "cy").client, _ => "fox").has("new.jpg")
    _ = close_round(admin, 2)
    expect result_of(admin, id) == "settled fox"
  })
}

test "regulars' skips can fill a returned picture's places, so it gets no second look" {
  with_taxa(two_deer_list, admin => {
    _ = add_picture(admin, "known.jpg", "fox")
    id = add_picture(admin, "fox fox badger badger -")
    regulars = enroll_all(admin, ["ann", "bo", "cy", "di", "ed"])
    newcomer = enroll(admin, "flo").client
    _ = open_round(admin)
    label_as_named(regulars)
    expect close_round(admin, 1).int_at("totals.returned") == 1

    for expected in ["waiting", "referred undecided"] {
      number = open_round(admin)
      for volunteer in regulars + [newcomer] {
        expect volunteer.post("/assignments", "").status() == 204
      }

      _ = close_round(admin, number)
      expect result_of(admin, id) == expected
    }
  })
}
