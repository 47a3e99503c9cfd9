// What a parent can say is wrong with a stretch.
pub table Hazard | label: Str {
  no_sidewalk    | "No sidewalk"
  traffic        | "Fast or heavy traffic"
  crossing       | "No safe place to cross"
  visibility     | "Poor lighting or blind bends"
  terrain        | "Water, railway or steep ground"
  other          | "Something else"
}
