// Steps that the scenario tests share. They run the real server on a simulated network, disk and
// clock.
import json
import server/scenarios { Reply, TestClient, anonymous, as_user, becomes_true, wait }

pub const admin_settings: List<Text> = ["ADMIN_NAME=admin", "ADMIN_PASSWORD=admin password"]

pub data Person { id: Text, client: TestClient }

pub fn sign_up(name: Str) -> Person {
  joined = anonymous().post("/join", "name={name}&password={name}+password", :form)
  Person { id: joined.text_at("id"), client: as_user(name).with_login(joined) }
}

pub fn log_in(name: Str) -> TestClient {
  as_user(name)
    .with_login(anonymous().post("/login", "name={name}&password={name}+password", :form))
}

pub fn set_role(by: TestClient, person: Person, role: Str) -> Int {
  by.put("/members/{person.id}/role", json.object().put("role", role).finish()).status()
}

pub fn enroll(admin: TestClient, name: Str, role: Str = "volunteer") -> Person {
  person = sign_up(name)
  expect set_role(admin, person, role) == 204
  person
}

// Adds three deer, in a group, and the fox, the badger and the rare wildcat, which are in none.
pub fn add_taxa(admin: TestClient) {
  taxa = [
    `{"id":"deer","name":"Deer","kind":"group"}`,
    `{"id":"roe","name":"Roe deer","kind":"species","parent":"deer"}`,
    `{"id":"fallow","name":"Fallow deer","kind":"species","parent":"deer"}`,
    `{"id":"sika","name":"Sika deer","kind":"species","parent":"deer"}`,
    `{"id":"fox","name":"Red fox","kind":"species"}`,
    `{"id":"badger","name":"Badger","kind":"species"}`,
    `{"id":"wildcat","name":"Wildcat","kind":"species","is_rare":true}`,
  ]

  for taxon in taxa { expect admin.post("/taxa", taxon).status() == 201 }
}

// Adds six species, in no group, of which the wildcat is rare.
pub fn add_ungrouped_species(admin: TestClient) {
  for id in ["fox", "badger", "roe", "stoat", "hare", "wildcat"] {
    taxon = json.object().put("id", id).put("name", id).put("kind", "species")
    expect admin.post("/taxa", taxon.put("is_rare", id == "wildcat").finish()).status() == 201
  }
}

// Adds a picture and returns its id. With `species`, it's a known picture.
pub fn add_picture(admin: TestClient, image: Str, species: Str? = none) -> Text {
  var picture = json.object().put("image", image)
  if species is some(id) { picture = picture.put("identified_as", id) }
  admin.post("/pictures", `{"pictures":[` + picture.finish() + "]}").text_at("ids.0")
}

pub fn open_round(admin: TestClient, body: Str = `{}`) -> Int {
  admin.post("/rounds", body).int_at("number")
}

// Returns the round, once it has closed.
pub fn close_round(admin: TestClient, number: Int) -> Reply {
  expect admin.post("/rounds/{number}/close", "").status() == 202

  // The job starts within this time. Waiting for it keeps the number of requests the same in every
  // call, which the access test needs.
  wait(2s)
  expect becomes_true(2m, () => admin.get("/rounds/{number}").text_at("status") == "closed")
  admin.get("/rounds/{number}")
}

// Answers an assignment with a species, or passes on it.
pub fn answer(volunteer: TestClient, assignment: Reply, species: Text?) -> Reply {
  body =
    json.object().put("round", assignment.int_at("round")).put("slot", assignment.int_at("slot"))
  volunteer.post("/answers", body.put("species", species).finish())
}

// Labels all that the volunteer is dealt, and returns those images.
pub fn label_all(volunteer: TestClient, choose: fn(Str) -> Text?) -> List<Text> {
  var images = List<Text>()
  loop {
    assignment = volunteer.post("/assignments", "")
    if assignment.status() == 204 { return images }
    image = assignment.text_at("image")
    expect answer(volunteer, assignment, choose(image)).status() == 204
    images.push(image)
  }
}

// Adds the taxa, known.jpg, which shows a fox, and new.jpg. Returns the id of new.jpg.
pub fn add_two_pictures(admin: TestClient) -> Text {
  add_taxa(admin)
  _ = add_picture(admin, "known.jpg", "fox")
  add_picture(admin, "new.jpg")
}
