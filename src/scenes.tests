// Steps that the scenario tests share. They run the real server on a simulated network, disk and
// clock.
import json
import server/scenarios { TestClient, anonymous, as_user }

pub const admin_settings: List<Text> = ["ADMIN_NAME=admin", "ADMIN_PASSWORD=admin password"]

pub data Person { id: Text, client: TestClient }

pub fn sign_up(name: Str) -> Person {
  joined = anonymous().post("/join", "name={name}&password={name}+password", :form)
  Person { id: joined.text_at("id"), client: as_user(name).with_login(joined) }
}

pub fn log_in(name: Str) -> TestClient {
  as_user(name)
    .with_login(anonymous().post("/login", "name={name}&password={name}+password", :form))
}

pub fn set_role(by: TestClient, person: Person, role: Str) -> Int {
  by.put("/members/{person.id}/role", json.object().put("role", role).finish()).status()
}

pub fn enroll(admin: TestClient, name: Str, role: Str = "volunteer") -> Person {
  person = sign_up(name)
  expect set_role(admin, person, role) == 204
  person
}

// Adds three deer, in a group, and the fox, the badger and the rare wildcat, which are in none.
pub fn add_taxa(admin: TestClient) {
  taxa = [
    `{"id":"deer","name":"Deer","kind":"group"}`,
    `{"id":"roe","name":"Roe deer","kind":"species","parent":"deer"}`,
    `{"id":"fallow","name":"Fallow deer","kind":"species","parent":"deer"}`,
    `{"id":"sika","name":"Sika deer","kind":"species","parent":"deer"}`,
    `{"id":"fox","name":"Red fox","kind":"species"}`,
    `{"id":"badger","name":"Badger","kind":"species"}`,
    `{"id":"wildcat","name":"Wildcat","kind":"species","is_rare":true}`,
  ]

  for taxon in taxa { expect admin.post("/taxa", taxon).status() == 201 }
}

// Adds a picture and returns its id. With `species`, it's a known picture.
pub fn add_picture(admin: TestClient, image: Str, species: Str? = none) -> Text {
  var picture = json.object().put("image", image)
  if species is some(id) { picture = picture.put("identified_as", id) }
  admin.post("/pictures", `{"pictures":[` + picture.finish() + "]}").text_at("ids.0")
}
