// Scenes that keep each role to its routes.
import json
import server/access_test { Customer }
import server/request_search
import server/scenarios
import ../scenes {
  add_picture, add_two_pictures, answer, close_round, enroll, identify, log_in, open_round,
  set_role, sign_up, usual_list, with_server, with_taxa,
}

with scenarios

fn with_open_round(scene: fn()) {
  with_taxa(usual_list, admin => {
    _ = (add_two_pictures(admin), open_round(admin))
    scene()
  })
}

// The last two tests find each route by themselves, including any that's added later. They set up
// two customers, who here are two teams at the one trust, and so share everything.
fn set_up_team(name: Str) -> Customer {
  admin = log_in("admin")
  [coordinator, expert, volunteer] = ["coordinator", "expert", "volunteer"].map(role => {
    enroll(admin, "{name}-{role}", role).client
  }) else {
    panic("there are three roles")
  }

  taxon =
    json.object().put("id", name).put("name", name).put("kind", "species").put("parent", "deer")
  _ = coordinator.post("/taxa", taxon.finish())
  applicant = sign_up("{name}-applicant").client
  expect set_role(coordinator, sign_up("{name}-spare"), "volunteer") == 204
  _ = add_picture(coordinator, "{name}-known.jpg", "fox")
  id = add_picture(coordinator, "{name}-new.jpg")
  _ = close_round(coordinator, coordinator.get("/rounds").int_at("items.0.number"))
  first = open_round(coordinator)

  // A new volunteer's first slot is 0 whatever the shuffle, so this answer can be replayed.
  expect answer(volunteer, volunteer.post("/assignments", ""), "wildcat").status() == 204
  _ = (close_round(coordinator, first), identify(expert, id, "roe"))
  _ = (add_picture(coordinator, "{name}-next.jpg"), open_round(coordinator))
  _ = volunteer.post("/assignments", "")

  open_to_all = "/join /login /logout /healthz"
  Customer {
    people: [coordinator, expert, volunteer, applicant],
    refused: [
      (applicant, "/* except {open_to_all}"),
      (volunteer, "/* except {open_to_all} /taxa /assignments /answers"),
      (volunteer, "POST /taxa"),
      (expert, "POST PUT DELETE /* except {open_to_all} /pictures/:id/identification"),
      (expert, "/members"),
      (coordinator, "/assignments"),
      (coordinator, "/answers"),
    ],
  }
}

test "a role is raised by a coordinator, up to their own, and never lowered" {
  with_server(() => {
    admin = log_in("admin")
    (cy, ann) = (enroll(admin, "cy", "coordinator").client, sign_up("ann"))
    expect set_role(ann.client, ann, "volunteer") == 403
    expect set_role(cy, ann, "admin") == 403
    expect set_role(cy, ann, "expert") == 204
    expect set_role(cy, ann, "volunteer") == 409
    expect set_role(admin, ann, "applicant") == 409

    first = cy.get("/members?limit=2")
    expect first.text_at("items.0.role") == "admin"
    expect cy.get("/members?from={first.text_at("next")}").text_at("items.0.role") == "expert"
  })
}

test "each role is refused the routes that aren't for it" {
  set_time_limit(5m)
  access_test.run(with_open_round, set_up_team, [:shared("/*")])
}

test "no sequence of requests breaks a rule" (seed: request_search.Seed) {
  set_time_limit(5m)
  request_search.run(with_open_round, seed, set_up_team)
}
