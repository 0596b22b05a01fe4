const usual = Tolerances {}
const oak = Stem { tag: 7, species: :red_oak, diameter: 300, at: Point { x: 300, y: 400 } }
const origin = Point { x: 0, y: 0 }

test "a red oak may have grown 4 cm, give or take the error" {
  expect [294, 295, 345, 346].map(mm => usual.fits_diameter(oak, mm)) == [false, true, true, false]
}

test "each species has its own limit on growth" {
  most = Species.all.map(species => usual.most_growth(species))
  expect most == [30, 25, 40, 25, 25, 30, 25, 20, 45]
}

test "the growth allowance scales the growth, and not the error" {
  half = Tolerances { growth_percent: 50 }
  expect [294, 295, 325, 326].map(mm => half.fits_diameter(oak, mm)) == [false, true, true, false]
}

test "a tape may be 30 cm out either way" {
  fits = [469, 470, 530, 531].map(cm => usual.fits_tape(origin, oak.at, cm))
  expect fits == [false, true, true, false]
}

test "a tape that's shorter than its error fits two stems on one stump" {
  expect usual.fits_tape(origin, origin, 10)
}

test "a likely species takes in its look-alikes, unless they're turned off" {
  expect usual.fits_species(:red_oak, :white_oak) and not usual.fits_species(:red_oak, :beech)
  expect not Tolerances { allows_lookalikes: false }.fits_species(:red_oak, :white_oak)
}

test "the look-alikes are the two maples, oaks, birches and conifers" {
  alike = Species.all.map(
    guess => Species.all.filter(kind => kind != guess and usual.fits_species(kind, guess))
  )
  expect alike.map(kinds => kinds.map(kind => kind.label).join(" or ")).join(", ")
    == "sugar maple, red maple, white oak, red oak, paper birch, yellow birch, , white pine, hemlock"
}

test "a quadrat takes in stems up to 2 m outside it" {
  b3 = Quadrat { column: 1, row: 2 }
  for (x, y) in [(1_800, 5_000), (4_200, 5_000), (3_000, 3_800), (3_000, 6_200)] {
    expect fits_quadrat(Stem { ..oak, at: Point { x, y } }, b3)
  }

  for (x, y) in [(1_799, 5_000), (4_201, 5_000), (3_000, 3_799), (3_000, 6_201)] {
    expect not fits_quadrat(Stem { ..oak, at: Point { x, y } }, b3)
  }
}

test "a trunk has to fit in its diameter, its species and its quadrat" {
  right = Trunk { diameter: 320, species: :red_oak, quadrat: Quadrat { column: 0, row: 0 } }
  expect usual.fits_trunk(oak, right)
  expect not usual.fits_trunk(oak, Trunk { ..right, diameter: 200 })
  expect not usual.fits_trunk(oak, Trunk { ..right, species: :beech })
  expect not usual.fits_trunk(oak, Trunk { ..right, quadrat: Quadrat { column: 1, row: 0 } })
}

fn could_be_oak(identity: Identity) -> Bool {
  usual.fits_neighbor(origin, oak, Neighbor { distance: 500, identity })
}

test "a neighbor has to fit all that's known of it" {
  expect could_be_oak(:tagged(7)) and not could_be_oak(:tagged(8))
  expect could_be_oak(:untagged(none, none)) and could_be_oak(:untagged(:red_oak, 320))
  expect not could_be_oak(:untagged(:beech, none)) and not could_be_oak(:untagged(:beech, 320))
  expect not could_be_oak(:untagged(:red_oak, 200))
}

test "a new tree is allowed no growth, however much the others are" {
  generous = Tolerances { growth_percent: each(0, 100, 300) }
  fits = [294, 295, 305, 306].map(mm => generous.fits_diameter(Stem { ..oak, is_new: true }, mm))
  expect fits == [false, true, true, false]
}

test "a species that was recorded as not sure fits any" {
  strict = Tolerances { allows_lookalikes: false }
  expect Species.all.all(guess => strict.fits_species(none, guess))
}
