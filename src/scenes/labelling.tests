// Scenes in which volunteers are dealt pictures, and answer.
import tasks
import server/scenarios { wait }
import ../scenes {
  add_two_pictures, answer, enroll, enroll_all, label_all, open_round, set_role, sign_up,
  usual_list, with_taxa,
}

with scenarios

test "a volunteer holds one picture until they answer, and labels each once" {
  with_taxa(usual_list, admin => {
    _ = add_two_pictures(admin)
    (ann, bo) = (enroll(admin, "ann").client, enroll(admin, "bo").client)
    expect ann.post("/assignments", "").status() == 204
    _ = open_round(admin)

    first = ann.post("/assignments", "")
    expect ann.post("/assignments", "").body == first.body
    expect answer(bo, first, "fox").text_at("error") == "not_assigned"
    expect answer(ann, first, "deer").status() == 400 and answer(ann, first, "yeti").status() == 400
    expect ann.post("/answers", `{"round":1,"slot":0}`).status() == 400
    expect answer(ann, first, none).status() == 204
    expect answer(ann, first, "fox").status() == 409

    rest = label_all(ann, _ => "fox")
    expect rest.size == 1 and rest[0] != first.text_at("image")
    expect admin.get("/rounds/1").int_at("answers") == 2
  })
}

test "only volunteers label, even if one is promoted while their answer is on its way" {
  with_taxa(usual_list, admin => {
    _ = (add_two_pictures(admin), open_round(admin))
    expect admin.post("/assignments", "").status() == 403
    expect sign_up("bo").client.post("/assignments", "").status() == 403

    ann = enroll(admin, "ann")
    assignment = ann.client.post("/assignments", "")
    statuses = tasks.map_index(2, task => {
      if task == 0 {
        return answer(ann.client.with_slow_body(10s), assignment, "fox").status()
      }

      wait(1s)
      set_role(admin, ann, "expert")
    })

    expect statuses == [403, 204]
  })
}

test "of two answers sent at once, one counts" {
  with_taxa(usual_list, admin => {
    _ = (add_two_pictures(admin), open_round(admin))
    ann = enroll(admin, "ann").client
    assignment = ann.post("/assignments", "")
    species: List<Text> = ["fox", "roe"]
    statuses =
      simulate(only: [], () => tasks.map(species, id => answer(ann, assignment, id).status()))
    expect statuses.sorted() == [204, 409]
    expect admin.get("/rounds/1").int_at("answers") == 1
  })
}

test "volunteers who label at once fill each picture's places, and no more" {
  with_taxa(usual_list, admin => {
    _ = (add_two_pictures(admin), open_round(admin, `{"policy":{"answers_per_picture":2}}`))
    volunteers = enroll_all(admin, ["ann", "bo", "cy"])
    seen = simulate(only: [], () => tasks.map(volunteers, client => label_all(client, _ => "fox")))
    expect seen.all(images => Set.of(images).size == images.size)
    expect seen.flat_map(images => images).sorted()
      == ["known.jpg", "known.jpg", "new.jpg", "new.jpg"]
  })
}
