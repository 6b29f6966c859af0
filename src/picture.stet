// A picture's record, and how far it has got.
import json { Json }
import sha256
import server/store
import ./taxonomy { Kind }
import ./verdict { Reason, Settlement }

// Where the picture is, such as a URL. The service never fetches it.
pub type Image = Text where not it.is_blank() and it.size <= 1_000, "must be 1 to 1000 bytes"

pub type Camera = Text where it.size <= 200

// What an expert says that a picture shows. `by` is their id.
pub data Identification { taxon: Text, kind: Kind, by: Text }

// A picture is `waiting` while it's in an open round, and again if it's returned.
pub type Stage = waiting | settled(Settlement) | referred(Reason) | identified(Identification)

// A stage without its details.
pub type Status = waiting | settled | referred | identified
pub Status is Json

pub data Picture {
  image: Image,
  camera: Camera? = none,
  taken_at: Moment? = none,
  stage: Stage = :waiting,
  rounds: Size = 0,  // how many it has been through

  // The species that volunteers have reported since an expert last looked, whether or not they're
  // rare, as any of them could be listed later.
  unreviewed: List<Text> = [],
}

// Notes the species that a closing round's answers reported. Agreeing with an expert isn't news.
pub fn Picture.note_reports(edit self, reports: [Text]) {
  claim identical(self, Picture { ..old self, unreviewed: @unreviewed })
  claim every species: Text {
    @unreviewed.has(species)
      == ((old @unreviewed).has(species) or (reports.has(species) and @known_species() != species))
  }

  for species in reports {
    if @known_species() != species { @unreviewed.push_unique(species) }
  }
}

// The species of a known picture, which is one that volunteers' answers can be marked against.
pub fn Picture.known_species(self) -> Text? {
  // The rule on reports lets off this species, so it has to be the expert's own word.
  claim if result is some(species) { @stage is :identified(found) and found.taxon == species }

  if @stage is :identified(found) and found.kind is :species { found.taxon } else { none }
}

pub fn Picture.settled_as(self) -> Text? {
  if @stage is :settled(settlement) { settlement.taxon } else { none }
}

// A picture's camera, time and image, which is the order that sightings take pictures in.
pub type Position = (Text, Moment, Text)

// None if it's unplaced, and so can't be in a sighting.
pub fn Picture.position(self) -> Position? {
  camera = try @camera
  if camera.is_empty() { none } else { (camera, try @taken_at, @image) }
}

pub fn Picture.status(self) -> Status {
  match @stage {
    :waiting => :waiting
    :settled(_) => :settled
    :referred(_) => :referred
    :identified(_) => :identified
  }
}

pub data PictureIndexes {
  image: store.Index<Text>,
  status: store.Index<Text>,
  unreviewed: store.Index<Text>,
  settled_as: store.Index<Text>,
  known: store.Index<(Int, [u8; 32])>,  // the order in which known pictures are mixed in
  placed: store.Index<Position>,
}

pub PictureIndexes is store.Indexes<Text, Picture> {
  fn add_keys(edit self, id: Text, picture: Picture) {
    claim every species: Text {
      @unreviewed.has(species)
        == ((old @unreviewed).has(species) or picture.unreviewed.has(species))
    }

    claim every name: Text {
      @status.has(name) == ((old @status).has(name) or name == picture.status().name)
    }

    claim every taxon: Text {
      @settled_as.has(taxon) == ((old @settled_as).has(taxon) or picture.settled_as() == taxon)
    }

    @image.add_unique(picture.image)  // With two records, it could be labelled twice.
    @status.add(picture.status().name)
    for species in picture.unreviewed { @unreviewed.add(species) }
    if picture.settled_as() is some(taxon) { @settled_as.add(taxon) }

    // The least used come first. The hash breaks ties, or pictures that were added a species at a
    // time would be mixed in a species at a time.
    if picture.known_species() is not none { @known.add((picture.rounds, sha256.sha256(id))) }
    if picture.position() is some(position) { @placed.add(position) }
  }
}
