import ./samples { sample_taxa }

// Reads frames such as "roe@0 deer@20!", where each number counts `unit`s, and "!" marks one that
// an expert identified.
fn frames_of(script: Str, unit: Duration = 1m) -> List<Frame> {
  script.words().map(word => {
    (taxon, time) = word.trim_suffix("!").cut('@')
    units = time?.to_int() else panic("each frame has a time")
    taken_at = Moment.epoch() + unit * units
    Frame { id: word, taken_at, taxon, is_identified: word.ends_with("!") }
  })
}

// Each sighting's taxon and frames, with a gap of 30 minutes.
fn grouped(script: Str) -> Text {
  sightings = group(frames_of(script), Lineages.new(sample_taxa()), 30m)
  sightings.map(sighting => "{sighting.taxon} {sighting.frames}").join(", ")
}

test grouped {
  ""                                    => ""
  "roe@0 roe@30 roe@60 roe@91"          => "roe [0, 1, 2], roe [3]"
  "roe@0 fox@1 roe@2"                   => "roe [0, 2], fox [1]"
  "hoofed@0 deer@1 roe@2 hoofed@3"      => "roe [0, 1, 2, 3]"
  "deer@0 roe@1 sika@2"                 => "roe [0, 1], sika [2]"
  "deer@0 boar@1 roe@2"                 => "roe [0, 2], boar [1]"
  "roe@0 sika@5 deer@10 roe@35"         => "roe [0], sika [1, 2], roe [3]"
  "roe@0 sika@0 roe@0 deer@0"           => "roe [0, 2, 3], sika [1]"
  "roe@0 boar@1 deer@2 hoofed@3"        => "roe [0, 2, 3], boar [1]"
  "roe@0 hoofed@31 roe@32 birds@33"     => "roe [0], roe [1, 2], birds [3]"
  "hoofed@0 boar@31 deer@32 hoofed@100" => "hoofed [0], boar [1], deer [2], hoofed [3]"
}

// The doubtful sightings' taxa. The times are in milliseconds.
fn doubted(script: Str) -> Text {
  (frames, lineages) = (frames_of(script, 1ms), Lineages.new(sample_taxa()))
  var sightings = group(frames, lineages, 30m)
  mark_doubtful(edit sightings, frames, lineages)
  sightings.filter(sighting => sighting.is_doubtful).map(sighting => sighting.taxon).join(" ")
}

test doubted {
  "roe@0"                        => ""
  "roe@0 sika@60000"             => "roe sika"
  "roe@0 sika@60001"             => ""
  "roe@0! sika@0"                => "sika"
  "roe@0 fox@1 badger@2"         => ""
  "roe@0 fox@1 boar@2"           => "roe boar"
  "deer@0 boar@1"                => "deer boar"
  "roe@0 sika@1 sika@2"          => "roe"
  "roe@0 sika@1 hoofed@2"        => "roe"
  "sika@0 roe@60000 sika@600000" => "roe"
}
