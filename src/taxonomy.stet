// The species that volunteers choose from, and the groups that hold them. A taxon is either one.
import json { Json }

// Such as "roe-deer".
pub type TaxonId = Text
  where 1 <= it.size <= 64 and it.bytes.all(byte => byte is 'a'..='z' | '0'..='9' | '-'),
    "must be 1 to 64 lower-case letters, digits or hyphens"

pub type TaxonName = Text where not it.is_blank() and it.size <= 200, "must be 1 to 200 bytes"

pub type Kind = species | group
pub Kind is Json

// `parent` is the group that it's directly in, if any.
pub data Taxon { name: TaxonName, kind: Kind, parent: Text? = none, is_rare: Bool = false }
