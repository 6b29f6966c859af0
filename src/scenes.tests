// The steps that the scenes in src/scenes/ share. A scene runs the real server on a simulated
// network, disk and clock. A step that only one subject needs is at the top of that subject's file.
import json
import server/scenarios { Reply, TestClient, anonymous, as_user, becomes_true, wait }
import ./main as server
import ./samples { taxa_of }

// Runs a scene on fresh data.
pub fn with_server(scene: fn()) {
  scenarios.run(server.main, settings: ["ADMIN_NAME=admin", "ADMIN_PASSWORD=admin password"], scene)
}

// The same, once the admin has logged in and added this list. `samples.taxa_of` says how it's read.
pub fn with_taxa(list: Str, scene: fn(TestClient)) {
  with_server(() => {
    admin = log_in("admin")
    add_taxa(admin, list)
    scene(admin)
  })
}

pub const usual_list = "deer: roe fallow sika; fox badger wildcat!"
pub const two_deer_list = "deer: roe sika; fox badger hare wildcat!"
pub const ungrouped_list = "fox badger roe stoat hare wildcat!"

// ## Members

pub data Person { id: Text, client: TestClient }

pub fn sign_up(name: Str) -> Person {
  joined = anonymous().post("/join", "name={name}&password={name}+password", :form)
  Person { id: joined.text_at("id"), client: as_user(name).with_login(joined) }
}

pub fn log_in(name: Str) -> TestClient {
  as_user(name)
    .with_login(anonymous().post("/login", "name={name}&password={name}+password", :form))
}

pub fn set_role(by: TestClient, person: Person, role: Str) -> Int {
  by.put("/members/{person.id}/role", json.object().put("role", role).finish()).status()
}

pub fn enroll(admin: TestClient, name: Str, role: Str = "volunteer") -> Person {
  person = sign_up(name)
  expect set_role(admin, person, role) == 204
  person
}

pub fn enroll_all(admin: TestClient, names: [Str]) -> List<TestClient> {
  names.map(name => enroll(admin, name).client)
}

pub fn suspend(admin: TestClient, people: [Person]) {
  for person in people {
    expect admin.put("/members/{person.id}/suspension", "").status() == 204
  }
}

pub fn let_back_in(admin: TestClient, people: [Person]) {
  for person in people {
    expect admin.delete("/members/{person.id}/suspension").status() == 204
  }
}

// ## Taxa, pictures and rounds

// Each taxon's name is its id with a capital letter.
pub fn add_taxa(admin: TestClient, list: Str) {
  for id, taxon in taxa_of(list) {
    body = json.object()
      .put("id", id)
      .put("name", id[..1].upper_ascii() + id[1..])
      .put("kind", taxon.kind)
      .put("parent", taxon.parent)
      .put("is_rare", taxon.is_rare)
    expect admin.post("/taxa", body.finish()).status() == 201
  }
}

// Adds a picture and returns its id. With `species`, it's a known picture.
pub fn add_picture(admin: TestClient, image: Str, species: Str? = none) -> Text {
  var picture = json.object().put("image", image)
  if species is some(id) { picture = picture.put("identified_as", id) }
  admin.post("/pictures", `{"pictures":[` + picture.finish() + "]}").text_at("ids.0")
}

// Adds known.jpg, which shows a fox, and the waiting new.jpg. Returns the id of new.jpg.
pub fn add_two_pictures(admin: TestClient) -> Text {
  _ = add_picture(admin, "known.jpg", "fox")
  add_picture(admin, "new.jpg")
}

pub fn open_round(admin: TestClient, body: Str = `{}`) -> Int {
  admin.post("/rounds", body).int_at("number")
}

// Returns the round, once it has closed.
pub fn close_round(admin: TestClient, number: Int) -> Reply {
  expect admin.post("/rounds/{number}/close", "").status() == 202

  // The job starts within this time. Waiting for it keeps the number of requests the same in every
  // call, which the access test needs.
  wait(2s)
  expect becomes_true(2m, () => admin.get("/rounds/{number}").text_at("status") == "closed")
  admin.get("/rounds/{number}")
}

// ## Labelling

// Answers an assignment with a species, or passes on it.
pub fn answer(volunteer: TestClient, assignment: Reply, species: Text?) -> Reply {
  body =
    json.object().put("round", assignment.int_at("round")).put("slot", assignment.int_at("slot"))
  volunteer.post("/answers", body.put("species", species).finish())
}

// Labels all that the volunteer is dealt, and returns those images.
pub fn label_all(volunteer: TestClient, choose: fn(Str) -> Text?) -> List<Text> {
  var images = List<Text>()
  loop {
    assignment = volunteer.post("/assignments", "")
    if assignment.status() == 204 { return images }
    image = assignment.text_at("image")
    expect answer(volunteer, assignment, choose(image)).status() == 204
    images.push(image)
  }
}

// Has the volunteers label all that they're dealt. An image's name lists what each of them says, as
// in "roe fox -", where a hyphen is a pass. They all say fox of any whose name begins with "known".
pub fn label_as_named(volunteers: [TestClient], first: Int = 0) {
  for index, volunteer in volunteers {
    _ = label_all(volunteer, image => {
      said = if image.starts_with("known") { "fox" } else { image.words().list()[first + index] }
      if said == "-" { none } else { said }
    })
  }
}

// ## Results

// Such as "settled deer" or "referred undecided".
pub fn result_of(admin: TestClient, id: Str) -> Text {
  picture = json.parse(admin.get("/pictures/{id}").body)
  ["status", "taxon", "reason"].filter_map(field => picture.at(field).opt_text()).join(" ")
}

// Such as "settled badger 99%, rounds 1".
pub fn standing_of(admin: TestClient, id: Str) -> Text {
  picture = json.parse(admin.get("/pictures/{id}").body)
  confidence = if picture.at("confidence_percent").opt_int() is some(n) { " {n}%" } else { "" }
  "{result_of(admin, id)}{confidence}, rounds {picture.at("rounds").int()}"
}

// The images in the experts' queue, from all of its pages.
pub fn referred_images(expert: TestClient, limit: Int = 100) -> List<Text> {
  var images = List<Text>(), from = ""
  loop {
    page = json.parse(expert.get("/referrals?limit={limit}&from={from}").body)
    for item in page.at("items").items() { images.push(item.at("image").text()) }
    from = page.at("next").opt_text() else return images
  }
}

pub fn identify(expert: TestClient, id: Str, taxon: Str) -> Reply {
  expert.put("/pictures/{id}/identification", json.object().put("taxon", taxon).finish())
}
