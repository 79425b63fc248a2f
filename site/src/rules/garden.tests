import ./lawn { is_tuft }

test "a bare garden has 40 rows of 50 tufts" { expect Garden { beds: [] }.plants().size == 2000 }

test "a shed of 2 m by 2 m takes the place of 100 tufts" {
  shed = Rectangle { left: 1000, top: 1000, right: 3000, bottom: 3000 }
  expect Garden { beds: [], shed }.plants().size == 1900
}

test "a small round bed has a tulip with six round it, and no grass" {
  bed = Bed { variety: :ballerina, spine: line(5000, 4000, 5000, 4000), radius: 550 }
  in_bed = Garden { beds: [bed] }.plants().filter(plant => bed.spine.distance_to(plant.at) <= 550.0)
  expect in_bed.size == 7 and not in_bed.any(is_tuft)
}
