// Common glasses, and classic lenses to start from.
import ./lens { Lens }
import ./surface { Glass, Surface, air }

// The indexes are at 656, 588 and 486 nm, which are the C, d and F lines.
pub const bk7 = Glass { red: 1.5143, green: 1.5168, blue: 1.5224 }
const sk2 = Glass { red: 1.6041, green: 1.6074, blue: 1.6149 }
const sk16 = Glass { red: 1.6173, green: 1.6204, blue: 1.6276 }
const f5 = Glass { red: 1.5987, green: 1.6034, blue: 1.6146 }
const f2 = Glass { red: 1.6150, green: 1.6200, blue: 1.6321 }
const sf5 = Glass { red: 1.6666, green: 1.6727, blue: 1.6875 }
const sf6 = Glass { red: 1.7961, green: 1.8052, blue: 1.8277 }

pub table Material | title: Str | glass: Glass {
  empty_space      | "air"      | air
  crown_bk7        | "BK7"      | bk7
  crown_sk2        | "SK2"      | sk2
  crown_sk16       | "SK16"     | sk16
  flint_f5         | "F5"       | f5
  flint_f2         | "F2"       | f2
  flint_sf5        | "SF5"      | sf5
  flint_sf6        | "SF6"      | sf6
}

// Returns none for a glass that the user made up.
pub fn material_of(glass: Glass) -> Material? {
  for material in Material.all {
    if material.glass.is_like(glass) { return material }
  }

  none
}

pub fn material_named(name: Str) -> Material? {
  Material.all.first_where(material => material.title.equals_no_case_ascii(name))
}

// Every other material, in order from the next one. After a made-up glass comes the first real one.
pub fn glasses_after(glass: Glass) -> List<Glass> {
  glasses = Material.all.map(material => material.glass)
  current = material_of(glass) else return glasses[1..] + glasses[..1]
  glasses[Int(current) + 1..] + glasses[..Int(current)]
}

pub table Sample | about: Str {
  triplet        | "A Cooke triplet: the fewest elements that can correct every basic flaw."
  singlet        | "A single element. Fix its focal length, and bend it to cut the blur."
  achromat       | "An achromat: a crown and a flint glass cancel each other's fringes."
  double_gauss   | "A double Gauss: its symmetry about the stop allows a wide beam."
}

pub fn Sample.lens(self) -> Lens {
  match self {
    :triplet => triplet()
    :singlet => singlet()
    :achromat => achromat()
    :double_gauss => double_gauss()
  }
}

pub fn Sample.next(self) -> Sample { Sample.all[(Int(self) + 1) % Sample.all.size] }

fn singlet() -> Lens {
  Lens {
    surfaces: [
      Surface { curvature: 0.009744, width: 25.0, distance: 4.0, glass: bk7 },
      Surface { curvature: -0.009744, width: 25.0, distance: 98.0 },
    ],
    stop: 0,
    beam: 20.0,
    field: 3.0,
  }
}

fn achromat() -> Lens {
  Lens {
    surfaces: [
      Surface { curvature: 0.015924, width: 25.0, distance: 4.0, glass: bk7 },
      Surface { curvature: -0.021882, width: 25.0, distance: 2.5, glass: sf5 },
      Surface { curvature: -0.0078, width: 25.0, distance: 97.0 },
    ],
    stop: 0,
    beam: 20.0,
    field: 3.0,
  }
}

fn double_gauss() -> Lens {
  Lens {
    surfaces: [
      Surface { curvature: 0.018466, width: 62.0, distance: 8.747, glass: sk2 },
      Surface { curvature: 0.006556, width: 62.0, distance: 0.5 },
      Surface { curvature: 0.027816, width: 51.0, distance: 14.0, glass: sk16 },
      Surface { curvature: 0.0, width: 51.0, distance: 3.777, glass: f5 },
      Surface { curvature: 0.044904, width: 32.0, distance: 14.253 },
      Surface { curvature: 0.0, width: 22.0, distance: 12.428 },
      Surface { curvature: -0.038933, width: 28.0, distance: 3.777, glass: f5 },
      Surface { curvature: 0.0, width: 40.0, distance: 10.834, glass: sk16 },
      Surface { curvature: -0.027041, width: 40.0, distance: 0.5 },
      Surface { curvature: 0.005091, width: 45.0, distance: 6.858, glass: sk16 },
      Surface { curvature: -0.014893, width: 45.0, distance: 57.315 },
    ],
    stop: 5,
    beam: 33.0,
    field: 14.0,
  }
}

pub fn triplet() -> Lens {
  Lens {
    surfaces: [
      Surface { curvature: 0.045426, width: 19.0, distance: 3.259, glass: sk16 },
      Surface { curvature: -0.002295, width: 19.0, distance: 6.008 },
      Surface { curvature: -0.045018, width: 10.0, distance: 1.0, glass: f2 },
      Surface { curvature: 0.049281, width: 10.0, distance: 4.75 },
      Surface { curvature: 0.01255, width: 15.0, distance: 2.952, glass: sk16 },
      Surface { curvature: -0.054362, width: 15.0, distance: 42.208 },
    ],
    stop: 3,
    beam: 10.0,
    field: 20.0,
  }
}
