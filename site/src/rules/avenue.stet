// The drowned street, and the ornaments that the flood has moved.
import json { Json }

// The buildings are listed from left to right.
pub table Building | label: Str {
  inn              | "inn"
  post_office      | "post office"
  town_hall        | "town hall"
  belfry           | "belfry"
  bakery           | "bakery"
  park             | "park"
}

// An ornament's load is what it weighs under water. It's solid, so no squeeze can change that.
pub table Ornament | label: Str | load: Int | home: Building {
  cat              | "cat"      | 100       | :bakery
  lantern          | "lantern"  | 250       | :inn
  postbox          | "postbox"  | 450       | :post_office
  bell             | "bell"     | 950       | :belfry
  horse            | "horse"    | 1800      | :town_hall
}

pub Ornament is Json

pub fn Building.ornament(self) -> Ornament? {
  Ornament.all.first_where(ornament => ornament.home == self)
}
