// What the scripts share, to start the built server, sign in to it and fill its list of taxa.
import exec
import json { Json }
import settings
import web

data Login is Json { name: Text, password: Text }
data Joined is Json { id: Text, token: Text }

const password = "a long password"

// Starts the server, and waits until it says that it's ready.
pub fn start(folder: Setting = "data") -> exec.Child {
  program = settings.program("PROGRAM") else panic("PROGRAM isn't set")
  options = exec.Start {
    output: :pipe,
    overrides: exec.any_environment(),
    settings: [
      exec.EnvVar { name: "DATA", value: folder },
      exec.EnvVar { name: "ADMIN_NAME", value: "admin" },
      exec.EnvVar { name: "ADMIN_PASSWORD", value: password },
    ],
  }

  :started(server) = exec.start(program, options) else panic("the server didn't start")
  if Exec.stream(server, :output)?.next() is none { panic("the server didn't start") }
  server
}

pub data Member { id: Text, api: web.Client }

// `path` is /join or /login.
pub fn enter(path: Url, name: Str) -> Member {
  url = settings.url("URL") else panic("URL isn't set")
  var api = web.Client { site: web.site(url) }
  joined = api.post_json<Joined>(path, json.encode(Login { name, password }))
  api.auth = web.bearer_from_secret(copy joined.token, url)
  Member { id: joined.id, api }
}

const groups = 9  // each inside the last, and all of the species are in the innermost
pub const species = 991

data Taxon is Json { id: Text, name: Text, kind: Text, parent: Text? }

fn taxon_id(number: Int) -> Text { "{number}".pad_start(64, 'x') }
pub fn species_id(number: Int) -> Text { taxon_id(groups + number) }

// Adds the longest and deepest list that's allowed, with the longest ids and names.
pub fn add_longest_list(admin: web.Client) {
  for i in 0..groups + species {
    kind = if i < groups { "group" } else { "species" }
    parent: Text? = if i == 0 { none } else { taxon_id(min(i, groups) - 1) }
    taxon = Taxon { id: taxon_id(i), name: "n".repeat(200), kind, parent }
    _ = admin.post("/taxa", :json(json.encode(taxon)))
  }
}
