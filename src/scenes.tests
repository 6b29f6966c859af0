// Steps that the scenario tests share. They run the real server on a simulated network, disk and
// clock.
import json
import server/scenarios { Reply, TestClient, anonymous, as_user, becomes_true, wait }
import ./main as server
import ./samples { taxa_of }

// Runs a scene on fresh data.
pub fn with_server(scene: fn()) {
  scenarios.run(server.main, settings: ["ADMIN_NAME=admin", "ADMIN_PASSWORD=admin password"], scene)
}

// The same, once the admin has logged in and added this list. `samples.taxa_of` says how it's read.
pub fn with_taxa(list: Str, scene: fn(TestClient)) {
  with_server(() => {
    admin = log_in("admin")
    add_taxa(admin, list)
    scene(admin)
  })
}

pub const usual_list = "deer: roe fallow sika; fox badger wildcat!"
pub const ungrouped_list = "fox badger roe stoat hare wildcat!"

pub data Person { id: Text, client: TestClient }

pub fn sign_up(name: Str) -> Person {
  joined = anonymous().post("/join", "name={name}&password={name}+password", :form)
  Person { id: joined.text_at("id"), client: as_user(name).with_login(joined) }
}

pub fn log_in(name: Str) -> TestClient {
  as_user(name)
    .with_login(anonymous().post("/login", "name={name}&password={name}+password", :form))
}

pub fn set_role(by: TestClient, person: Person, role: Str) -> Int {
  by.put("/members/{person.id}/role", json.object().put("role", role).finish()).status()
}

pub fn enroll(admin: TestClient, name: Str, role: Str = "volunteer") -> Person {
  person = sign_up(name)
  expect set_role(admin, person, role) == 204
  person
}

// Each taxon's name is its id with a capital letter.
pub fn add_taxa(admin: TestClient, list: Str) {
  for id, taxon in taxa_of(list) {
    body = json.object()
      .put("id", id)
      .put("name", id[..1].upper_ascii() + id[1..])
      .put("kind", taxon.kind)
      .put("parent", taxon.parent)
      .put("is_rare", taxon.is_rare)
    expect admin.post("/taxa", body.finish()).status() == 201
  }
}

// Adds a picture and returns its id. With `species`, it's a known picture.
pub fn add_picture(admin: TestClient, image: Str, species: Str? = none) -> Text {
  var picture = json.object().put("image", image)
  if species is some(id) { picture = picture.put("identified_as", id) }
  admin.post("/pictures", `{"pictures":[` + picture.finish() + "]}").text_at("ids.0")
}

pub fn open_round(admin: TestClient, body: Str = `{}`) -> Int {
  admin.post("/rounds", body).int_at("number")
}

// Returns the round, once it has closed.
pub fn close_round(admin: TestClient, number: Int) -> Reply {
  expect admin.post("/rounds/{number}/close", "").status() == 202

  // The job starts within this time. Waiting for it keeps the number of requests the same in every
  // call, which the access test needs.
  wait(2s)
  expect becomes_true(2m, () => admin.get("/rounds/{number}").text_at("status") == "closed")
  admin.get("/rounds/{number}")
}

// Answers an assignment with a species, or passes on it.
pub fn answer(volunteer: TestClient, assignment: Reply, species: Text?) -> Reply {
  body =
    json.object().put("round", assignment.int_at("round")).put("slot", assignment.int_at("slot"))
  volunteer.post("/answers", body.put("species", species).finish())
}

// Labels all that the volunteer is dealt, and returns those images.
pub fn label_all(volunteer: TestClient, choose: fn(Str) -> Text?) -> List<Text> {
  var images = List<Text>()
  loop {
    assignment = volunteer.post("/assignments", "")
    if assignment.status() == 204 { return images }
    image = assignment.text_at("image")
    expect answer(volunteer, assignment, choose(image)).status() == 204
    images.push(image)
  }
}

// Adds known.jpg, which shows a fox, and the waiting new.jpg. Returns the id of new.jpg.
pub fn add_two_pictures(admin: TestClient) -> Text {
  _ = add_picture(admin, "known.jpg", "fox")
  add_picture(admin, "new.jpg")
}
