// Asks the built server for the sightings among 200,000 pictures, on one camera and then on a
// hundred. The names are the longest allowed, and the groups are the deepest. On one camera, every
// species is about at once.
import client
import exec
import json { Json }
import web
import /test/built { add_longest_list, enter, species, species_id, start }

const pictures = 200_000

data Picture is Json { image: Text, camera: Text, taken_at: Moment, identified_as: Text }
data Batch is Json { pictures: List<Picture> }
data Sighting { pictures: List<Text> }
data Page is Json { items: List<Sighting>, next: Text? }
data Total { sightings: Int, pictures: Int }
data Totals is Json { items: List<Total>, pending: Int, unplaced: Int }

// They're a second apart, take the cameras and the species in turn, and are added out of order.
fn add_pictures(admin: web.Client, cameras: Int) {
  for first in 0..pictures by 1_000 {
    batch = List.filled_by(1_000, i => {
      number = (first + i) * 7_919 % pictures
      Picture {
        image: "{number}".pad_start(1_000, 'x'),
        camera: "{number % cameras}".pad_start(200, 'c'),
        taken_at: Moment.epoch() + 1s * number,
        identified_as: species_id(number % species),
      }
    })

    _ = admin.post("/pictures", :json(json.encode(Batch { pictures: batch })))
  }
}

fn timed(admin: web.Client, path: Url) -> List<u8> {
  began = Clock.monotonic()
  reply = admin.request(path, web.Request { max_body: 50 << 20 })
  took = Clock.monotonic() - began
  Console.print("{Str(path)} took {took}")
  if took > 2s { panic("a reply took over two seconds") }
  reply.body
}

fn run(folder: Setting, cameras: Int, sightings: Int) {
  server = start(folder)
  admin = enter("/login", "admin").api
  add_longest_list(admin)
  add_pictures(admin, cameras)

  totals = json.decode<Totals>(timed(admin, "/sightings/totals"))
  if totals.items.sum(total => total.pictures) != pictures
      or totals.pending + totals.unplaced != 0 {
    panic("a picture wasn't counted once")
  }

  if totals.items.sum(total => total.sightings) != sightings { panic("the totals are wrong") }

  first = json.decode<Page>(timed(admin, "/sightings?gap_minutes=1&limit=1000"))
  from = first.next else panic("there's only one page")
  second = json.decode<Page>(timed(admin, "/sightings?gap_minutes=1&limit=1000&from={from}"))
  if Set.of((first.items + second.items).flat_map(each => each.pictures)).size != 2_000 {
    panic("the pages don't have one picture for each sighting")
  }

  // Nothing is chosen, so this has to go through every camera.
  doubtful = json.decode<Page>(timed(admin, "/sightings?is_doubtful=true"))
  if not doubtful.items.is_empty() { panic("an identified picture is in doubt") }
  if exec.stop(server, :term, 30s) is not :exited(0) { panic("the server didn't stop cleanly") }
}

fn main() {
  with Http = client.new_pool() {
    // A species comes back to the one camera after 991 seconds, and to any of the hundred after a
    // day.
    run("one", cameras: 1, sightings: species)
    run("hundred", cameras: 100, sightings: pictures)
  }
}
