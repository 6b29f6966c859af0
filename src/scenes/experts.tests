// Scenes in which experts work through their queue, and identify pictures.
import server/scenarios { TestClient }
import ../scenes {
  add_picture, add_two_pictures, close_round, enroll, enroll_all, identify, label_all,
  label_as_named, open_round, referred_images, result_of, two_deer_list, ungrouped_list, usual_list,
  with_taxa,
}

with scenarios

// Opens a round in which a volunteer reports each of these species of new.jpg, and returns its id.
fn report_in_open_round(admin: TestClient, reports: [Text]) -> Text {
  id = add_two_pictures(admin)
  _ = open_round(admin)
  for at, species in reports {
    volunteer = enroll(admin, "volunteer{at}").client
    _ = label_all(volunteer, image => if image == "new.jpg" { species } else { "fox" })
  }

  id
}

test "an expert reads the answers once the round has closed, and has the last word" {
  with_taxa(usual_list, admin => {
    id = add_two_pictures(admin)
    (ann, eve) = (enroll(admin, "ann"), enroll(admin, "eve", "expert").client)
    _ = open_round(admin)
    _ = label_all(ann.client, image => if image == "new.jpg" { "wildcat" } else { "fox" })
    expect eve.get("/pictures/{id}/answers").int_at("items.size") == 0
    expect referred_images(eve).is_empty()

    _ = close_round(admin, 1)
    expect eve.get("/pictures/{id}/answers").text_at("items.0.volunteer") == ann.id
    expect eve.get("/referrals").json_at("items.0.rare_reports") == `["wildcat"]`
    expect ann.client.get("/pictures/{id}/answers").status() == 403
    expect identify(ann.client, id, "wildcat").status() == 403
    expect identify(eve, id, "yeti").status() == 400

    expect identify(eve, id, "wildcat").status() == 200
    expect result_of(eve, id) == "identified wildcat" and referred_images(eve).is_empty()
    expect eve.get("/members/{ann.id}/record").int_at("marked") == 1
  })
}

test "a rare report on an identified picture goes to an expert, unless it agrees" {
  with_taxa(usual_list, admin => {
    id = add_two_pictures(admin)
    _ = (add_picture(admin, "wildcat.jpg", "wildcat"), open_round(admin, `{"known":2}`))
    _ = label_all(enroll(admin, "ann").client, _ => "wildcat")

    // The expert can't have seen the report, which is still sealed.
    expect identify(admin, id, "deer").status() == 200
    _ = close_round(admin, 1)
    expect referred_images(admin) == ["known.jpg", "new.jpg"]
    expect result_of(admin, id) == "identified deer"
  })
}

test "an expert can't clear a rare report that they weren't shown" {
  with_taxa(ungrouped_list, admin => {
    id = report_in_open_round(admin, ["wildcat"])
    _ = close_round(admin, 1)
    refusal = admin.put("/pictures/{id}/identification", `{"taxon":"fox"}`)
    expect refusal.status() == 409 and refusal.text_at("error") == "unseen_report"
    expect result_of(admin, id) == "referred rare_report" and referred_images(admin) == ["new.jpg"]

    seen = `{"taxon":"fox","rare_reports":["wildcat"]}`
    expect admin.put("/pictures/{id}/identification", seen).status() == 200
    expect referred_images(admin).is_empty()
  })
}

test "an expert has to list or agree with each of the rare reports" {
  with_taxa(ungrouped_list, admin => {
    id = report_in_open_round(admin, ["wildcat", "stoat"])
    expect admin.put("/taxa/stoat/rare", `{"is_rare":true}`).status() == 204
    _ = close_round(admin, 1)
    bodies = [
      `{"taxon":"wildcat"}`,
      `{"taxon":"fox","rare_reports":["stoat"]}`,
      `{"taxon":"wildcat","rare_reports":["hare","stoat"]}`,
    ]

    expect bodies.map(body => admin.put("/pictures/{id}/identification", body).status())
      == [409, 409, 200]
  })
}

test "the refusal names just the reports that the expert hasn't seen" {
  with_taxa(ungrouped_list, admin => {
    id = report_in_open_round(admin, ["wildcat", "stoat", "hare", "roe", "badger"])
    _ = close_round(admin, 1)
    for rare in ["stoat", "hare", "roe"] {
      expect admin.put("/taxa/{rare}/rare", `{"is_rare":true}`).status() == 204
    }

    body = `{"taxon":"roe","rare_reports":["hare","No such species","hare"]}`
    expect admin.put("/pictures/{id}/identification", body).text_at("message")
      == "it has rare reports that you didn't list: stoat, wildcat"
  })
}

test "a sealed report causes no refusal, and reaches the queue at closing" {
  with_taxa(ungrouped_list, admin => {
    id = report_in_open_round(admin, ["wildcat"])
    identified = admin.put("/pictures/{id}/identification", `{"taxon":"fox"}`)
    expect identified.status() == 200 and identified.json_at("rare_reports") == "[]"
    _ = close_round(admin, 1)
    expect referred_images(admin) == ["new.jpg"]
    expect admin.get("/referrals").json_at("items.0.rare_reports") == `["wildcat"]`
  })
}

test "listing a species as rare sends its earlier reports to an expert" {
  with_taxa(usual_list, admin => {
    _ = add_picture(admin, "known.jpg", "fox")
    images: List<Text> = [
      "fox fox fox badger",
      "fox fox fox wildcat",
      "fox fox fox fox",
      "badger wildcat - -",
    ]
    ids = images.map(image => add_picture(admin, image))
    _ = open_round(admin, `{"policy":{"threshold_percent":90}}`)
    label_as_named(enroll_all(admin, ["ann", "bo", "cy", "di"]))
    _ = close_round(admin, 1)
    expect result_of(admin, ids[0]) == "settled fox"
    expect referred_images(admin) == [images[1], images[3]]

    expect admin.put("/taxa/badger/rare", `{"is_rare":true}`).status() == 204
    for limit in 1..=4 {
      expect referred_images(admin, limit) == [images[0], images[1], images[3]]
    }
  })
}

test "a report that's cleared while its species is off the rare list doesn't come back" {
  with_taxa(two_deer_list, admin => {
    id = report_in_open_round(admin, ["wildcat"])
    _ = close_round(admin, 1)
    expect result_of(admin, id) == "referred rare_report"
    expect admin.put("/taxa/wildcat/rare", `{"is_rare":false}`).status() == 204
    expect referred_images(admin) == ["new.jpg"]

    expect identify(enroll(admin, "eve", "expert").client, id, "fox").status() == 200
    expect admin.put("/taxa/wildcat/rare", `{"is_rare":true}`).status() == 204
    expect referred_images(admin).is_empty()
  })
}

test "correcting a known picture corrects the records that were marked against it" {
  with_taxa(usual_list, admin => {
    id = add_picture(admin, "mistaken.jpg", "roe")
    _ = (add_picture(admin, "new.jpg"), open_round(admin))
    ann = enroll(admin, "ann")
    _ = (label_all(ann.client, _ => "sika"), close_round(admin, 1))

    for (taxon, marked, right) in [("roe", 1, 0), ("deer", 0, 0), ("sika", 1, 1), ("fox", 1, 0)] {
      expect identify(admin, id, taxon).status() == 200
      record = admin.get("/members/{ann.id}/record")
      expect (record.int_at("marked"), record.int_at("right")) == (marked, right)
    }
  })
}
