// A picture's record, and how far it has got.
import json { Json }
import server/store
import ./taxonomy { Kind }

// Where the picture is, such as a URL. The service never fetches it.
pub type Image = Text where not it.is_blank() and it.size <= 1_000, "must be 1 to 1000 bytes"

pub type Camera = Text where it.size <= 200

// What an expert says that a picture shows. `by` is their id.
pub data Identification { taxon: Text, kind: Kind, by: Text }

pub type Stage = waiting | identified(Identification)

// A stage without its details.
pub type Status = waiting | identified
pub Status is Json

pub data Picture {
  image: Image,
  camera: Camera? = none,
  taken_at: Moment? = none,
  stage: Stage = :waiting,
}

pub fn Picture.status(self) -> Status {
  match @stage {
    :waiting => :waiting
    :identified(_) => :identified
  }
}

pub data PictureIndexes { image: store.Index<Text>, status: store.Index<Text> }

pub PictureIndexes is store.Indexes<Text, Picture> {
  fn add_keys(edit self, _id: Text, picture: Picture) {
    @image.add_unique(picture.image)  // With two records, it could be labelled twice.
    @status.add(picture.status().name)
  }
}
