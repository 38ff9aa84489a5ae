// What the page calls things.
import ./rules/species { Species }

pub table species_name(species: Species) -> Str {
  :europasaurus  => "Europasaurus"
  :diplodocus    => "Diplodocus"
  :brachiosaurus => "Brachiosaurus"
}

pub table diet(species: Species) -> Str {
  :europasaurus  => "ferns"
  :diplodocus    => "ferns and tree ferns"
  :brachiosaurus => "tree ferns and conifers"
}

pub fn listed(names: [Text]) -> Text {
  last = names.last() else return ""
  if names.size == 1 { last } else { "{names[..names.size - 1].join(", ")} and {last}" }
}

expect listed(["Pip", "Moss", "Atlas"]) == "Pip, Moss and Atlas"
