// Scenes in which a coordinator adds taxa and pictures.
import server/scenarios { kill, start }
import ../scenes { add_picture, enroll, log_in, sign_up, usual_list, with_server, with_taxa }

with scenarios

test "a coordinator adds groups and species, which survive a crash" {
  with_server(() => {
    admin = log_in("admin")
    deer = `{"id":"deer","name":"Deer","kind":"group"}`
    expect enroll(admin, "ann", "expert").client.post("/taxa", deer).status() == 403
    expect admin.post("/taxa", deer).status() == 201

    kill()
    start([])
    expect admin.post("/taxa", deer).status() == 409
    roe = admin.post("/taxa", `{"id":"roe","name":"Roe deer","kind":"species","parent":"deer"}`)
    expect roe.text_at("parent") == "deer"
  })
}

test "volunteers read the list of taxa, and a coordinator keeps the rare list" {
  with_taxa(usual_list, admin => {
    ann = enroll(admin, "ann").client
    expect sign_up("bo").client.get("/taxa").status() == 403
    expect ann.get("/taxa").int_at("items.size") == 7

    expect ann.put("/taxa/badger/rare", `{"is_rare":true}`).status() == 403
    expect admin.put("/taxa/deer/rare", `{"is_rare":true}`).status() == 400
    expect admin.put("/taxa/yeti/rare", `{"is_rare":true}`).status() == 404
    expect admin.put("/taxa/badger/rare", `{"is_rare":true}`).status() == 204
    expect ann.get("/taxa").json_at("items.0")
      == `{"id":"badger","name":"Badger","kind":"species","is_rare":true}`
  })
}

test "experts see the pictures, and volunteers don't" {
  with_taxa(usual_list, admin => {
    (eve, ann) = (enroll(admin, "eve", "expert").client, enroll(admin, "ann").client)
    known = add_picture(admin, "a.jpg", "fox")
    new = `{"pictures":[{"image":"b.jpg","camera":"Oak","taken_at":"2027-01-02T03:04:05Z"}]}`
    expect admin.post("/pictures", new).status() == 201

    expect eve.get("/pictures/{known}").text_at("taxon") == "fox"
    expect eve.get("/pictures").int_at("items.size") == 2
    waiting = eve.get("/pictures?status=waiting")
    expect waiting.int_at("items.size") == 1 and waiting.text_at("items.0.camera") == "Oak"
    expect ann.get("/pictures").status() == 403 and ann.get("/pictures/{known}").status() == 403
  })
}

test "a batch with a repeated image or an unknown species adds nothing" {
  with_server(() => {
    admin = log_in("admin")
    repeated = admin.post("/pictures", `{"pictures":[{"image":"a.jpg"},{"image":"a.jpg"}]}`)
    expect repeated.status() == 409 and repeated.text_at("field") == "pictures[1].image"
    unknown = `{"pictures":[{"image":"a.jpg"},{"image":"b.jpg","identified_as":"yeti"}]}`
    expect admin.post("/pictures", unknown).status() == 400
    expect admin.get("/pictures").int_at("items.size") == 0
  })
}
