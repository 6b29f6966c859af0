// Scenes that ask for sightings and their totals.
import json
import tasks
import server/scenarios { TestClient, kill, start }
import ../scenes {
  add_picture, close_round, enroll, enroll_all, identify, label_all, open_round, referred_images,
  result_of, two_deer_list, with_taxa,
}

with scenarios

const four_species = "deer: roe sika; fox wildcat!"

// `time` is such as "10:25:00".
fn at(time: Str) -> Text { "2027-01-05T{time}Z" }

// Adds a picture whose image is its camera and time, such as "a 10:25:00". With no `taxon`, it's a
// waiting one.
fn add_taken(admin: TestClient, time: Str, taxon: Str?, camera: Str = "a") -> Text {
  picture = json.object()
    .put("image", "{camera} {time}")
    .put("camera", camera)
    .put("taken_at", at(time))
    .put("identified_as", taxon)
  admin.post("/pictures", `{"pictures":[` + picture.finish() + "]}").text_at("ids.0")
}

// Each sighting on every page, as in "a roe 10:00:00-11:00:00 3", with a "?" if it's doubtful.
fn sightings_for(expert: TestClient, query: Str = "") -> List<Text> {
  var lines = List<Text>(), from = ""
  loop {
    page = json.parse(expert.get("/sightings?{query}&from={from}").body)
    for item in page.at("items").items() {
      times = ["start", "end"].map(field => Text(item.at(field).text()[11..19])).join("-")
      size = item.at("pictures").items().count()
      doubt = if item.at("is_doubtful").bool() { "?" } else { "" }
      lines.push("{item.at("camera").text()} {item.at("taxon").text()} {times} {size}{doubt}")
    }

    from = page.at("next").opt_text() else return lines
  }
}

// Each line of the totals, as in "a roe 2", where the number counts sightings.
fn totals_for(expert: TestClient, query: Str = "") -> List<Text> {
  totals = json.parse(expert.get("/sightings/totals?{query}").body)
  totals.at("items").items().map(item => {
    "{item.at("camera").text()} {item.at("taxon").text()} {item.at("sightings").int()}"
  })
}

fn pending_for(expert: TestClient, query: Str = "") -> Int {
  expert.get("/sightings/totals?{query}").int_at("pending")
}

test "a camera's pictures are one sighting until there's more than the gap between two" {
  with_taxa(four_species, admin => {
    ids = ["11:30:01", "11:00:00", "10:30:00", "10:00:00"].map(
      time => add_taken(admin, time, "roe")
    )
    two: List<Text> = ["a roe 10:00:00-11:00:00 3", "a roe 11:30:01-11:30:01 1"]
    expect sightings_for(admin) == two
    expect admin.get("/sightings").json_at("items.0.pictures") == json.encode(ids[1..].reversed())
    expect sightings_for(admin, "gap_minutes=31") == ["a roe 10:00:00-11:30:01 4"]

    _ = add_taken(admin, "10:10:00", "roe", camera: "b")
    expect sightings_for(admin) == two + ["b roe 10:10:00-10:10:00 1"]
    expect sightings_for(admin, "camera=a") == two

    kill()
    start([])
    expect sightings_for(admin, "limit=1") == two + ["b roe 10:10:00-10:10:00 1"]
  })
}

test "deer among roes make one roe sighting, which the options never cut short" {
  with_taxa(four_species, admin => {
    shown = [
      ("10:00", "deer"),
      ("10:20", "roe"),
      ("10:25", "fox"),
      ("10:45", "deer"),
      ("11:10", "roe"),
    ]
    for (time, taxon) in shown { _ = add_taken(admin, "{time}:00", taxon) }
    (roe, fox) = ("a roe 10:00:00-11:10:00 4", "a fox 10:25:00-10:25:00 1")
    expect sightings_for(admin) == [roe, fox]
    expect sightings_for(admin, "taxon=deer") == [roe]
    expect sightings_for(admin, "since={at("10:25:00")}") == [fox]
    expect sightings_for(admin, "until={at("10:25:00")}") == [roe]
    expect sightings_for(admin, "since=2027-01-05T11:25:00%2B01:00") == [fox]
  })
}

test "a deer joins the latest sighting that it fits" {
  with_taxa(four_species, admin => {
    shown = [("10:00", "roe"), ("10:05", "sika"), ("10:10", "deer"), ("10:35", "roe")]
    for (time, taxon) in shown { _ = add_taken(admin, "{time}:00", taxon) }
    expect sightings_for(admin, each("", "limit=1"))
      == ["a roe 10:00:00-10:00:00 1", "a sika 10:05:00-10:10:00 2", "a roe 10:35:00-10:35:00 1"]
    expect admin.get("/sightings?limit=1").int_at("items.size") == 1
    expect admin.get("/sightings?limit=3").json_at("next") == "null"

    roe = `{"camera":"a","taxon":"roe","sightings":2,"pictures":2,"doubtful":0}`
    sika = `{"camera":"a","taxon":"sika","sightings":1,"pictures":2,"doubtful":0}`
    expect admin.get("/sightings/totals?limit=1").json_at("items") == "[{roe},{sika}]"
  })
}

test "a lone sika in a burst of roes is doubtful until an expert has looked" {
  with_taxa(four_species, admin => {
    _ = add_picture(admin, "known.jpg", "fox")
    shown = Map.of_pairs([("0", "roe"), ("1", "sika"), ("2", "fox"), ("3", "roe")])
    ids = shown.keys().map(second => add_taken(admin, "10:00:0{second}", none))
    _ = open_round(admin)
    for volunteer in enroll_all(admin, ["ann", "bo", "cy", "di", "ed"]) {
      _ = label_all(volunteer, image => shown.get(image.last_bytes(1)) else "fox")
    }

    _ = close_round(admin, 1)
    roe = "a roe 10:00:00-10:00:03"
    (sika, fox) = ("a sika 10:00:01-10:00:01 1", "a fox 10:00:02-10:00:02 1")
    expect sightings_for(admin) == ["{roe} 2", "{sika}?", fox]
    expect sightings_for(admin, "taxon=sika&is_doubtful=true") == ["{sika}?"]
    expect sightings_for(admin, "is_doubtful=false") == ["{roe} 2", fox]
    expect admin.get("/sightings/totals?taxon=sika&is_doubtful=true").json_at("items")
      == `[{"camera":"a","taxon":"sika","sightings":1,"pictures":1,"doubtful":1}]`

    expect identify(admin, ids[1], "roe").status() == 200
    expect sightings_for(admin) == ["{roe} 3", fox]
    expect identify(admin, ids[1], "sika").status() == 200
    expect sightings_for(admin) == ["{roe} 2", sika, fox]
  })
}

test "a picture counts once closing has settled it, and no sooner" {
  with_taxa(four_species, admin => {
    for time in ["10:00:00", "10:50:00"] { _ = add_taken(admin, time, "fox") }
    _ = add_taken(admin, "10:25:00", none)
    apart: List<Text> = ["a fox 10:00:00-10:00:00 1", "a fox 10:50:00-10:50:00 1"]
    queries = ["", "camera=b", "until={at("10:25:00")}", "since={at("10:25:00")}", "taxon=roe"]
    expect sightings_for(admin) == apart
    expect queries.map(query => pending_for(admin, query)) == [1, 0, 0, 1, 1]

    _ = open_round(admin, `{"known":2}`)
    for volunteer in enroll_all(admin, ["ann", "bo", "cy"]) { _ = label_all(volunteer, _ => "fox") }
    expect sightings_for(admin) == apart
    expect queries.map(query => pending_for(admin, query)) == [1, 0, 0, 1, 1]

    _ = close_round(admin, 1)
    expect sightings_for(admin) == ["a fox 10:00:00-10:50:00 3"] and pending_for(admin) == 0
  })
}

test "a settled picture doesn't count while it's in the experts' queue" {
  with_taxa(four_species, admin => {
    (id, known) = (add_taken(admin, "10:00:00", none), add_taken(admin, "12:00:00", "roe"))
    _ = open_round(admin)
    for index, volunteer in enroll_all(admin, ["ann", "bo", "cy", "di", "ed"]) {
      _ = label_all(volunteer, image => {
        if image == "a 10:00:00" { "fox" } else if index == 0 { "wildcat" } else { "roe" }
      })
    }

    _ = close_round(admin, 1)
    expect result_of(admin, id) == "settled fox"
    expect admin.get("/referrals").text_at("items.0.id") == known
    (fox, roe) = ("a fox 10:00:00-10:00:00 1", "a roe 12:00:00-12:00:00 1")
    expect sightings_for(admin) == [fox, roe]

    expect admin.put("/taxa/fox/rare", `{"is_rare":true}`).status() == 204
    expect sightings_for(admin) == [roe] and pending_for(admin) == 1

    expect identify(admin, id, "fox").status() == 200
    expect sightings_for(admin) == [fox, roe] and pending_for(admin) == 0
  })
}

test "a second expert's identification replaces the first's, even of a rare species" {
  with_taxa(two_deer_list, admin => {
    id = add_taken(admin, "10:00:00", none)
    expect identify(enroll(admin, "eve", "expert").client, id, "wildcat").status() == 200
    expect totals_for(admin) == ["a wildcat 1"]

    expect identify(enroll(admin, "fay", "expert").client, id, "fox").status() == 200
    expect totals_for(admin) == ["a fox 1"] and referred_images(admin).is_empty()
  })
}

test "a picture from the night before can change a month's totals, though none is pending" {
  with_taxa(two_deer_list, admin => {
    pictures = [
      `{"image":"1","camera":"a","taken_at":"2027-01-01T00:05:00Z","identified_as":"fox"}`,
      `{"image":"2","camera":"a","taken_at":"2026-12-31T23:55:00Z"}`,
    ]

    added = admin.post("/pictures", `{"pictures":[` + pictures.join(",") + "]}")
    january = "since=2027-01-01T00:00:00Z"
    expect totals_for(admin, january) == ["a fox 1"] and pending_for(admin, january) == 0

    expect identify(admin, added.text_at("ids.1"), "fox").status() == 200
    expect totals_for(admin, january).is_empty() and pending_for(admin, january) == 0
  })
}

test "totals that are read while experts work count each picture once" {
  with_taxa(four_species, admin => {
    ids = ["10:00:00", "10:10:00"].map(time => add_taken(admin, time, none))
    simulate(only: [], () => {
      _ = tasks.map_index(4, task => {
        if task < 2 {
          expect identify(admin, ids[task], "roe").status() == 200
        } else {
          totals = json.parse(admin.get("/sightings/totals").body)
          counted = totals.at("items").items().map(item => item.at("pictures").int()).sum()
          expect counted + totals.at("pending").int() == 2
        }
      })
    })

    expect sightings_for(admin) == ["a roe 10:00:00-10:10:00 2"]
  })
}

test "a picture with no camera or no time is in no sighting" {
  with_taxa(four_species, admin => {
    pictures = [
      `{"image":"1","taken_at":"2027-01-05T10:00:00Z","identified_as":"fox"}`,
      `{"image":"2","camera":"","taken_at":"2027-01-05T10:00:00Z","identified_as":"fox"}`,
      `{"image":"3","camera":"a"}`,
    ]

    expect admin.post("/pictures", `{"pictures":[` + pictures.join(",") + "]}").status() == 201
    for query in ["", "camera=a", "camera="] {
      expect admin.get("/sightings?{query}").body == `{"items":[],"next":null}`
      expect admin.get("/sightings/totals?{query}").body == `{"items":[],"pending":0,"unplaced":3}`
    }
  })
}

test "sightings are for experts, and a bad option is refused" {
  with_taxa(four_species, admin => {
    _ = add_taken(admin, "10:00:00", "fox")
    (eve, ann) = (enroll(admin, "eve", "expert").client, enroll(admin, "ann").client)
    path = each("/sightings", "/sightings/totals")
    expect ann.get(path).status() == 403
    bad: List<Text> = [
      "gap_minutes=0",
      "gap_minutes=1441",
      "gap_minutes=",
      "taxon=unicorn",
      "taxon=",
      "since=",
      "is_doubtful=maybe",
      "is_doubtful=",
      "is_doubtful=1",
      "is_doubtful=on",
      "is_doubtful=True",
      "since=yesterday",
      "until=2027-01-05",
      "since={at("10:00:01")}&until={at("10:00:00")}",
    ]

    expect bad.filter(query => eve.get("{path}?{query}").status() != 400) == []
    empty: List<Text> = [
      "camera=nowhere",
      "camera=A",
      "camera=",
      "camera={"a".repeat(20_000)}",
      "since={at("10:00:00")}&until={at("10:00:00")}",
    ]

    for query in empty { expect eve.get("{path}?{query}").int_at("items.size") == 0 }
    for query in [
      "gap_minutes=1",
      "gap_minutes=1440",
      "from=nonsense",
      "from={"a".repeat(20_000)}",
    ] {
      expect eve.get("{path}?{query}").int_at("items.size") == 1
    }
  })
}

test "a misspelled option is ignored" {
  with_taxa(four_species, admin => {
    _ = add_taken(admin, "10:00:00", "fox")
    expect totals_for(admin, "since={at("11:00:00")}").is_empty()
    expect totals_for(admin, "sinse={at("11:00:00")}") == ["a fox 1"]
  })
}
