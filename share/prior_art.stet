// What an exercise's claims are compared with. Everyone in the exercise sees all of it.
import json { Json }
import ./terms { TermId, Tree }

pub const max_inventions = 40

pub type Features = List<TermId> where 1 <= it.size <= 30, "Choose from 1 to 30 features."

pub type InventionName = Text
  where not it.is_blank() and it.char_count() <= 60, "Enter a name of up to 60 characters."

pub type Year = Int where 1 <= it <= 9_999, "Enter a year such as 1902, or leave this blank."
pub type Description = Text where it.char_count() <= 1_000, "Keep this to 1,000 characters."

pub data InventionDetails {
  name: InventionName,
  year: Year?,
  description: Description,
  features: Features,
}

pub type InventionId = Int

// Any product that's described with the terms: an earlier invention, the client's or a rival.
pub data Invention { key id: InventionId, details: InventionDetails }

// `client` is the client's invention. It's numbered with the earlier ones, but it isn't one of
// them, so it anticipates nothing and can't be cited.
pub data PriorArt {
  tree: Tree = Tree {},
  inventions: List<Invention> = [],
  next_invention_id: InventionId = 1,
  client: Invention? = none,
}
  where inventions.all(invention => invention.details.features.all(id => tree.has(id)))
    and client?.details.features.all(id => tree.has(id)) != false

pub PriorArt is Json

// The earlier inventions, and then the client's.
pub fn PriorArt.described(self) -> List<Invention> {
  client = @client else return @inventions
  @inventions + [client]
}

pub fn PriorArt.invention(self, id: InventionId) -> Invention? {
  claim if result is some(found) { found.id == id and @inventions.has(found) }
  claim (result is none) == (every invention in @inventions { invention.id != id })

  @inventions.first_where(invention => invention.id == id)
}
