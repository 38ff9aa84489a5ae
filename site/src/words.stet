// What the page calls things.
import ./mode { Mode }
import ./rules/moving { Refusal }
import ./rules/planting { Shape }
import ./rules/species { Species }

pub table species_name(species: Species) -> Str {
  :europasaurus  => "Europasaurus"
  :diplodocus    => "Diplodocus"
  :brachiosaurus => "Brachiosaurus"
}

pub table diet(species: Species) -> Str {
  :europasaurus  => "ferns"
  :diplodocus    => "ferns and tree ferns"
  :brachiosaurus => "tree ferns and conifers"
}

pub table mode_name(mode: Mode) -> Str {
  :lay(:fern)        => "Fern"
  :lay(:tree_fern)   => "Tree fern"
  :lay(:conifer)     => "Conifer"
  :lay(:boulder)     => "Boulder"
  :lay(:firm_ground) => "Firm ground"
  :lay(:clear)       => "Clear"
  :move              => "Move"
}

pub table mode_hint(mode: Mode) -> Str {
  :lay(:fern)        => "A fern is 1 mouthful, ready at once. Once cropped it's a seedling, so keep it off the paths."
  :lay(:tree_fern)   => "A tree fern is 2 mouthfuls, after a season as a seedling. Plant it behind the ferns."
  :lay(:conifer)     => "A conifer is 3 mouthfuls, after a season as a seedling. No neck gets past it, so plant it at the back."
  :lay(:boulder)     => "Boulders stop bodies but not necks. Fence in seedlings, or leave a gap that only the small fit through."
  :lay(:firm_ground) => "A meter is 1 step on firm ground, 2 on soil and 4 in marsh. Lay a trail, and the herd will follow it."
  :lay(:clear)       => "Clear away plants, boulders and firm ground, to open a path or a view."
  :move              => "To choose where an animal starts, drag it by its body or its ring to another patch of the shore."
}

pub table why_not_moved(refusal: Refusal) -> Str {
  :no_animal       => "There's no animal there. Press on an animal's body or in its ring, and drag."
  :same_place      => "Drag the animal to another patch of the shore."
  :off_shore       => "An animal has to start on the shore."
  :over_edge       => "That's too near the edge. Its whole body has to be on the shore."
  :taken           => "Another animal is in the way."
  :no_room_to_join => "That would leave no room on the shore for those who are yet to join."
}

pub table shape_name(shape: Shape) -> Str {
  :arc   => "Arc"
  :line  => "Line"
  :brush => "Brush"
}

pub table shape_hint(shape: Shape) -> Str {
  :arc   => "To draw an arc, press where an animal should stand and drag outward."
  :line  => "Drag for a line, or click for one patch."
  :brush => "Drag to paint a wide band."
}

pub fn listed(names: [Text]) -> Text {
  last = names.last() else return ""
  if names.size == 1 { last } else { "{names[..names.size - 1].join(", ")} and {last}" }
}

expect listed(["Pip", "Moss", "Atlas"]) == "Pip, Moss and Atlas"
