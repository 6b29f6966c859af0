// Scenes that run the whole server.
import server/scenarios { kill, start }
import ./scenes { admin_settings, log_in, sign_up }

fn with_server(scene: fn()) { scenarios.run(main, settings: admin_settings, scene) }

test "a coordinator adds groups and species, which survive a crash" with scenarios {
  with_server(() => {
    admin = log_in("admin")
    deer = `{"id":"deer","name":"Deer","kind":"group"}`
    expect sign_up("ann").post("/taxa", deer).status() == 403
    expect admin.post("/taxa", deer).status() == 201

    kill()
    start([])
    expect admin.post("/taxa", deer).status() == 409
    roe = admin.post("/taxa", `{"id":"roe","name":"Roe deer","kind":"species","parent":"deer"}`)
    expect roe.text_at("parent") == "deer"
  })
}
