// The three kinds of sauropod.
import ./valley { Plant }

// Lengths are in meters. A neck reaches from `near` to `far`, measured from the middle of the body.
// In one season an animal wants `appetite` mouthfuls, and will take at most `stamina` steps.
pub table Species | width: Int | near: Int | far: Int | appetite: Int | stamina: Int {
  europasaurus    | 1          | 2         | 4        | 30            | 80
  diplodocus      | 2          | 3         | 6        | 60            | 100
  brachiosaurus   | 3          | 4         | 7        | 70            | 110
}

pub table eats(species: Species, plant: Plant) -> Bool {
  :europasaurus or :diplodocus  | :fern      => true
  :diplodocus or :brachiosaurus | :tree_fern => true
  :brachiosaurus                | :conifer   => true
  _                             | _          => false
}
