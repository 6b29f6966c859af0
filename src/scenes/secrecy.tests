// Scenes that show what volunteers can't learn. In each, outsiders try every route in two worlds,
// and must be sent the same in both.
import server/scenarios { Reply, TestClient, anonymous }
import server/two_worlds
import ../scenes {
  add_picture, add_taxa, add_two_pictures, answer, close_round, enroll, enroll_all, identify,
  label_all, log_in, open_round, usual_list, with_server,
}

with scenarios

// Adds six waiting pictures, and returns their ids.
fn add_six_pictures(admin: TestClient) -> List<Text> {
  List.filled_by(6, i => add_picture(admin, "{i}.jpg"))
}

fn identify_all(expert: TestClient, ids: [Text], taxon: Str) -> Reply {
  for id in ids[1..] { expect identify(expert, id, taxon).status() == 200 }
  identify(expert, ids[0], taxon)
}

// Has each volunteer label six pictures, going round these answers. Returns the last reply.
fn label_in_turn(volunteers: [TestClient], answers: [Text?]) -> Reply {
  replies = List.filled_by(6 * volunteers.size, turn => {
    volunteer = volunteers[turn % volunteers.size]
    answer(volunteer, volunteer.post("/assignments", ""), answers[turn % answers.size])
  })

  expect replies.all(reply => reply.status() == 204)
  replies[replies.size - 1]
}

// two_worlds can't make up this request by itself.
fn try_listing_as_rare(outsiders: [TestClient]) {
  for outsider in outsiders { _ = outsider.put("/taxa/fox/rare", `{"is_rare":true}`) }
}

test "a volunteer can't tell what another has answered, even after closing" {
  set_time_limit(5m)
  two_worlds.run(with_server, worlds => {
    admin = log_in("admin")
    add_taxa(admin, usual_list)
    _ = (add_two_pictures(admin), open_round(admin))
    (ann, bo) = (enroll(admin, "ann").client, enroll(admin, "bo").client)
    assignment = bo.post("/assignments", "")
    _ = worlds.secretly_either(
      owner: admin,
      outsiders: [ann, anonymous()],
      () => answer(bo, assignment, "fox"),
      () => answer(bo, assignment, "badger"),
    )

    _ = (close_round(admin, 1), open_round(admin))
    expect label_all(ann, _ => "fox").size == 2
    try_listing_as_rare([ann, anonymous()])
  })
}

test "a volunteer can't tell whether a picture is known, or whether they got it right" {
  set_time_limit(5m)
  two_worlds.run(with_server, worlds => {
    admin = log_in("admin")
    add_taxa(admin, usual_list)
    id = add_two_pictures(admin)
    _ = open_round(admin)
    ann = enroll(admin, "ann").client
    _ = worlds.secretly(
      owner: admin,
      outsiders: [ann, anonymous()],
      () => identify(admin, id, "roe"),
    )
    expect label_all(ann, _ => "fox").size == 2
    _ = close_round(admin, 1)
    try_listing_as_rare([ann, anonymous()])
  })
}

test "a volunteer can't tell which pictures were known when the round opened" {
  set_time_limit(5m)
  two_worlds.run(with_server, worlds => {
    admin = log_in("admin")
    add_taxa(admin, usual_list)
    ids = add_six_pictures(admin)
    (ann, bo) = (enroll(admin, "ann").client, enroll(admin, "bo").client)
    _ = worlds.secretly_either(
      owner: admin,
      outsiders: [ann, bo],
      () => identify_all(admin, ids[..2], "fox"),
      () => identify_all(admin, ids[3..], "roe"),
    )

    _ = open_round(admin, `{"known":3}`)
    expect answer(bo, bo.post("/assignments", ""), "roe").status() == 204
    unanswered = bo.post("/assignments", "")
    expect label_all(ann, _ => "fox").size == 6
    _ = close_round(admin, 1)
    expect answer(bo, unanswered, "fox").text_at("error") == "round_over"
    try_listing_as_rare([ann, bo])
  })
}

test "a volunteer can't tell whether others agreed, passed or saw something rare" {
  set_time_limit(5m)
  two_worlds.run(with_server, worlds => {
    admin = log_in("admin")
    add_taxa(admin, usual_list)
    _ = identify_all(admin, add_six_pictures(admin)[..2], "fox")
    _ = open_round(admin, `{"known":2,"policy":{"answers_per_picture":3,"min_answers":2}}`)
    [ann, bo, cy] = enroll_all(admin, ["ann", "bo", "cy"]) else panic("there are three")
    expect answer(ann, ann.post("/assignments", ""), "fox").status() == 204
    _ = worlds.secretly_either(
      owner: admin,
      outsiders: [ann, anonymous()],
      () => label_in_turn([bo, cy], ["fox"]),
      () => label_in_turn([bo, cy], ["wildcat", none, "roe", "fox", "sika"]),
    )

    expect label_all(ann, _ => "fox").size == 5
    _ = close_round(admin, 1)
    try_listing_as_rare([ann, anonymous()])
  })
}
