// The pots behind the door.
import random
import ../physics/vector { Vector }

// A form's radii are evenly spaced, from its foot to its rim.
pub table Form | label: Str     | height: F64 | radii: [F64] {
  bottle       | "bottle"       | 29.0        | [4.0, 7.0, 8.2, 7.0, 2.0, 1.4, 2.3]
  moon_jar     | "moon jar"     | 21.0        | [4.2, 8.4, 10.4, 10.8, 9.4, 4.4, 5.2]
  jug          | "jug"          | 25.0        | [5.0, 7.2, 7.8, 6.2, 3.8, 3.8, 5.0]
  vase         | "vase"         | 30.0        | [4.6, 4.0, 5.8, 8.0, 9.4, 2.0, 3.4]
  crock        | "lidded crock" | 21.0        | [6.6, 8.2, 8.8, 9.0, 8.8, 7.6, 6.2]
  amphora      | "amphora"      | 28.0        | [3.6, 3.4, 7.0, 8.6, 6.4, 2.2, 4.4]
  gourd        | "gourd flask"  | 26.0        | [4.0, 9.0, 7.6, 2.0, 6.6, 2.0, 1.6]
  beaker       | "beaker"       | 20.0        | [4.6, 5.6, 5.2, 4.6, 4.8, 5.8, 7.4]
  goblet       | "goblet"       | 20.0        | [5.4, 1.0, 1.2, 5.0, 6.6, 6.6, 6.0]
  teapot       | "teapot"       | 13.0        | [4.2, 6.6, 7.6, 7.8, 7.2, 5.8, 3.6]
  bowl         | "bowl"         | 11.0        | [3.8, 3.4, 6.8, 8.6, 9.6, 10.0, 10.6]
  mug          | "mug"          | 13.0        | [4.6, 5.2, 5.2, 5.0, 4.7, 4.6, 5.0]
}

// A glaze has one color where it's thin, and another where it has run down from the rim.
pub table Glaze | label: Str  | color: Literal | run: Literal {
  celadon       | "Celadon"   | "#7fb9a0"      | "#cfe9d8"
  cobalt        | "Cobalt"    | "#2b4ba6"      | "#a9c3ee"
  tenmoku       | "Tenmoku"   | "#2a1b17"      | "#d29a4a"
  shino         | "Shino"     | "#e6b489"      | "#fbf0df"
  oxblood       | "Oxblood"   | "#a3122f"      | "#ecdcd6"
  turquoise     | "Turquoise" | "#1b9fa6"      | "#125a6b"
  ash           | "Wood-ash"  | "#b9b27a"      | "#566b35"
  porcelain     | "Porcelain" | "#f1efe8"      | "#4468b8"
  jun           | "Jun blue"  | "#8fb2dc"      | "#7c4a9c"
  honey         | "Honey"     | "#e5ac2f"      | "#6e3b14"
  oribe         | "Oribe"     | "#e4d6b4"      | "#1f7046"
  plum          | "Plum"      | "#5c3068"      | "#d3aed2"
}

// `foot` is the middle of the pot's base.
pub data Pot { form: Form, glaze: Glaze, foot: Vector }

pub data Shelf { y: F64, places: List<F64> }

pub const shelves: List<Shelf> = [
  Shelf { y: -3.0, places: [-37.0, -13.0, 13.0, 37.0] },
  Shelf { y: -38.0, places: [-37.0, -13.0, 13.0, 37.0] },
  Shelf { y: -73.0, places: [-33.0, -11.5, 11.5, 33.0] },
]

// A firing has one pot of each form, and uses each glaze once.
pub fn load_kiln(seed: Int) -> List<Pot> {
  claim result.size == 12

  var rng = random.stream(u64.wrap(seed), 1)
  var forms = Form.all.list(), glazes = Glaze.all.list()
  rng.shuffle(edit forms)
  rng.shuffle(edit glazes)
  feet = shelves.flat_map(shelf => shelf.places.map(x => Vector(x, shelf.y)))
  List.filled_by(feet.size, i => Pot { form: forms[i], glaze: glazes[i], foot: feet[i] })
}

pub fn Pot.title(self) -> Text { "{@glaze.label} {@form.label}" }

// The points up the right side of a pot whose foot is at the origin.
pub fn Form.profile(self) -> List<Vector> {
  List.filled_by(@radii.size, i => Vector(@radii[i], -@height * F64(i) / F64(@radii.size - 1)))
}
