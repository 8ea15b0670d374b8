// The twelve things that a day can offer, three in each of its four facets.
import json { Json }

pub table Facet | label: Str {
  company       | "Company"
  place         | "Place"
  work          | "Work"
  calm          | "Calm"
}

// A label reads well in the middle of a sentence. The color is that of the wish's beads.
pub table Wish | facet: Facet | label: Str          | color: Literal {
  friends      | :company     | "a full table"      | "#ff7849"
  partner      | :company     | "one dear person"   | "#ff4f8b"
  solitude     | :company     | "time alone"        | "#ffb8c6"
  sea          | :place       | "the sea"           | "#2cd3f0"
  city         | :place       | "the city"          | "#5b8cff"
  mountains    | :place       | "the mountains"     | "#35dd96"
  craft        | :work        | "making things"     | "#ffab24"
  care         | :work        | "being needed"      | "#b9e648"
  discovery    | :work        | "a big question"    | "#ffe97a"
  slowness     | :calm        | "slow hours"        | "#a98bff"
  rhythm       | :calm        | "a steady rhythm"   | "#cfe0ff"
  surprise     | :calm        | "room for surprise" | "#ec6bff"
}

pub Wish is Json

pub fn Facet.wishes(self) -> List<Wish> {
  claim every wish: Wish { result.has(wish) == (wish.facet == self) }

  Wish.all.filter(wish => wish.facet == self)
}

expect Facet.all.all(facet => facet.wishes().size == 3)
