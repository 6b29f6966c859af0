// Steps that the scenario tests share. They run the real server on a simulated network, disk and
// clock.
import json
import server/scenarios { TestClient, anonymous, as_user }

pub const admin_settings: List<Text> = ["ADMIN_NAME=admin", "ADMIN_PASSWORD=admin password"]

pub data Person { id: Text, client: TestClient }

pub fn sign_up(name: Str) -> Person {
  joined = anonymous().post("/join", "name={name}&password={name}+password", :form)
  Person { id: joined.text_at("id"), client: as_user(name).with_login(joined) }
}

pub fn log_in(name: Str) -> TestClient {
  as_user(name)
    .with_login(anonymous().post("/login", "name={name}&password={name}+password", :form))
}

pub fn set_role(by: TestClient, person: Person, role: Str) -> Int {
  by.put("/members/{person.id}/role", json.object().put("role", role).finish()).status()
}

pub fn enroll(admin: TestClient, name: Str, role: Str = "volunteer") -> Person {
  person = sign_up(name)
  expect set_role(admin, person, role) == 204
  person
}
