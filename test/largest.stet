// Takes the built server through the largest round that it allows, with the longest list of taxa,
// and kills it while the round closes. Each volunteer gives ANSWERS_EACH answers. The default keeps
// the script short, and 20000 fills every place in the round.
import client
import exec
import json { Json }
import settings
import tasks
import web
import ./built { Member, add_longest_list, enter, species, species_id, start }

const pictures_of_each_kind = 10_000
const volunteers = 10

data Picture is Json { image: Text, camera: Text, identified_as: Text? }
data Batch is Json { pictures: List<Picture> }
data Assignment is Json { round: Int, slot: Int, image: Text }
data Answer is Json { round: Int, slot: Int, species: Text }
data Totals { settled: Int, returned: Int, referred: Int }
data Round is Json { status: Text, size: Int, answers: Int, totals: Totals }
data Record is Json { marked: Int, right: Int }

// An image's name begins with the species that it shows, and says if it's a known one.
fn add_pictures(admin: web.Client) {
  for first in 0..2 * pictures_of_each_kind by 1_000 {
    pictures = List.filled_by(1_000, i => {
      (truth, is_known) = (species_id((first + i) % species), first < pictures_of_each_kind)
      Picture {
        image: "{truth} {is_known} {first + i}".pad_end(1_000),
        camera: "c".repeat(200),
        identified_as: if is_known { truth } else { none },
      }
    })

    _ = admin.post("/pictures", :json(json.encode(Batch { pictures })))
  }
}

// Answers correctly `count` times, and returns the images, without their padding.
fn label(volunteer: web.Client, count: Int) -> List<Text> {
  var images = List<Text>()
  for _ in 0..count {
    Assignment { round, slot, image } = volunteer.post_json<Assignment>("/assignments", "\{}")
    answer = Answer { round, slot, species: image.cut(' ').0 }
    _ = volunteer.post("/answers", :json(json.encode(answer)))
    images.push(image.trim_end())
  }

  images
}

fn run(answers_each: Int) {
  var server = start()
  admin = enter("/login", "admin").api
  add_longest_list(admin)
  add_pictures(admin)
  crowd = List.filled_by(volunteers, i => enter("/join", "volunteer{i}"))
  for member in crowd {
    _ = admin.request("/members/{member.id}/role", web.Request {
      method: "PUT",
      body: :json(`{"role":"volunteer"}`),
    })
  }

  largest = `{"waiting":10000,"known":10000,"policy":{"answers_per_picture":10,"min_answers":1}}`
  _ = admin.post("/rounds", :json(largest))
  began = Clock.monotonic()
  seen = tasks.map(crowd, member => label(member.api, answers_each))
  labelled = Clock.monotonic()

  _ = admin.post("/rounds/1/close", :empty)
  _ = Timer.sleep(300ms)
  _ = exec.stop(server, :kill, 0s)
  server = start()
  while admin.get_json<Round>("/rounds/1").status != "closed" {
    if Clock.monotonic() - labelled > 5m { panic("the round didn't close") }
    _ = Timer.sleep(100ms)
  }

  Console.print(
    "labelled in {labelled - began}, restarted and closed in {Clock.monotonic() - labelled}"
  )
  check_results(admin, crowd, seen)
  if exec.stop(server, :term, 30s) is not :exited(0) { panic("the server didn't stop cleanly") }
}

fn check_results(admin: web.Client, crowd: [Member], seen: [List<Text>]) {
  var new_images = Set<Text>()
  for i, images in seen {
    if Set.of(images).size != images.size { panic("someone was dealt a picture twice") }
    new_images.extend(images.filter(image => image.contains("false")))
    known = images.count(image => image.contains("true"))
    record = admin.get_json<Record>("/members/{crowd[i].id}/record")
    if record != (Record { marked: known, right: known }) { panic("a record is wrong") }
  }

  round = admin.get_json<Round>("/rounds/1")
  if round.answers != seen.sum(images => images.size) { panic("an answer was lost") }

  // Every species is in the one group, so a picture with any answer at all is settled.
  settled = new_images.size
  if round.totals != (Totals { settled, returned: pictures_of_each_kind - settled, referred: 0 }) {
    panic("the totals are wrong")
  }

  _ = admin.get("/taxa")
  _ = admin.get("/pictures?limit=1000")
}

fn main() {
  answers_each = settings.int("ANSWERS_EACH", 0, 2 * pictures_of_each_kind) else 1_000
  with Http = client.new_pool() { run(answers_each) }
}
