// Scenes with crashes, disk faults, races and jumps of the clock.
import tasks
import server/scenarios { kill, move_clock, start, wait }
import ../scenes {
  add_picture, add_two_pictures, answer, close_round, enroll, label_all, open_round,
  referred_images, result_of, two_deer_list, usual_list, with_taxa,
}

with scenarios

test "whatever fails, an acknowledged answer is kept, and counted once" {
  with_taxa(usual_list, admin => {
    _ = (add_two_pictures(admin), open_round(admin))
    ann = enroll(admin, "ann").client
    assignment = ann.post("/assignments", "")
    reply = simulate(() => answer(ann, assignment, "fox"))
    if reply.end is :status(204) { expect admin.get("/rounds/1").int_at("answers") == 1 }

    _ = answer(ann, assignment, "fox")
    expect admin.get("/rounds/1").int_at("answers") == 1
  })
}

test "a write that's repeated with its key gets the same reply, even after a crash" {
  with_taxa(two_deer_list, admin => {
    (with_key, body) =
      (admin.with_header("Idempotency-Key", "a-key"), `{"pictures":[{"image":"a.jpg"}]}`)
    first = with_key.post("/pictures", body)
    expect first.status() == 201

    kill()
    start([])
    repeat = with_key.post("/pictures", body)
    expect repeat.status() == 201 and repeat.body == first.body
    expect admin.get("/pictures").int_at("items.size") == 1

    without_key = admin.post("/pictures", body)
    expect without_key.status() == 409 and without_key.text_at("error") == "taken"
  })
}

test "whatever fails while a round closes, each picture is decided once" {
  set_time_limit(5m)
  with_taxa(usual_list, admin => {
    id = add_two_pictures(admin)
    ann = enroll(admin, "ann")
    _ = open_round(admin, `{"policy":{"min_answers":1,"threshold_percent":60}}`)
    _ = label_all(ann.client, _ => "fox")
    simulate(() => {
      _ = admin.post("/rounds/1/close", "")
      wait(2s)
    })

    expect close_round(admin, 1).json_at("totals") == `{"settled":1,"returned":0,"referred":0}`
    expect result_of(admin, id) == "settled fox"
      and admin.get("/pictures/{id}").int_at("rounds") == 1
    expect admin.get("/members/{ann.id}/record").int_at("marked") == 1
  })
}

test "a round goes on closing if the clock is set back" {
  with_taxa(usual_list, admin => {
    _ = (add_two_pictures(admin), open_round(admin))
    expect admin.post("/rounds/1/close", "").status() == 202
    kill()
    move_clock(-24h)
    start([])
    _ = close_round(admin, 1)
  })
}

test "a round comes to the same end, however the clock moves between its steps" (hours: [i8; 4]) {
  set_time_limit(5m)
  with_taxa(usual_list, admin => {
    oldest = add_two_pictures(admin)
    ann = enroll(admin, "ann").client
    move_clock(1h * Int(hours[0]))
    _ = (add_picture(admin, "newer.jpg"), open_round(admin, `{"waiting":1}`))
    move_clock(1h * Int(hours[1]))
    expect label_all(ann, _ => "wildcat").size == 2
    move_clock(1h * Int(hours[2]))
    expect admin.post("/rounds/1/close", "").status() == 202
    move_clock(1h * Int(hours[3]))

    _ = close_round(admin, 1)
    expect result_of(admin, oldest) == "referred rare_report"
    expect open_round(admin) == 2
  })
}

test "an answer that races with closing is either counted or refused" {
  with_taxa(usual_list, admin => {
    _ = (add_two_pictures(admin), open_round(admin))
    ann = enroll(admin, "ann").client
    assignment = ann.post("/assignments", "")
    replies = simulate(only: [], () => tasks.map_index(2, task => {
      if task == 0 { answer(ann, assignment, "wildcat") } else { admin.post("/rounds/1/close", "") }
    }))

    _ = close_round(admin, 1)
    expect [(204, 1), (409, 0)].has((replies[0].status(), referred_images(admin).size))
  })
}
