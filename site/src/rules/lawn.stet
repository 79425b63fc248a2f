// What's growing, and what the goat has eaten.
import ./geometry { Point, Segment, is_clear, squared_distance }
import ./tether { Tether }

// How far round her the goat crops as she passes.
pub const bite_radius = 560

pub table Variety | title: Str       | color: Literal {
  red_emperor     | "Red Emperor"    | "#e23a33"
  golden_parade   | "Golden Parade"  | "#ffc928"
  queen_of_night  | "Queen of Night" | "#8a3fb0"
  pink_diamond    | "Pink Diamond"   | "#ff8fb8"
  white_dream     | "White Dream"    | "#fff8e8"
  ballerina       | "Ballerina"      | "#ff8429"
}

pub type Kind = tuft | tulip(Variety)
pub data Plant { at: Point, kind: Kind }

pub fn is_tuft(plant: Plant) -> Bool { plant.kind is :tuft }

pub type Lawn {
  pub readonly tether: Tether,
  pub readonly original: List<Plant>,
  pub readonly standing: List<Plant>,
  pub readonly eaten: List<Plant>,
}
  // A plant is eaten only if the shortest way to it fits the rope.
  claim every plant in @eaten { @tether.reaches(plant.at) }
  // No plant is lost, made up or eaten twice, and so the tufts add up.
  claim is_permutation(@eaten + @standing, @original)
  claim @eaten.count(is_tuft) + @standing.count(is_tuft) == @original.count(is_tuft)

pub fn Lawn.new(take tether: Tether, plants: [Plant]) -> Lawn {
  claim result.original == plants and result.tether == tether and result.eaten.is_empty()

  Lawn { tether, original: plants, standing: plants, eaten: [] }
}

// The lawn once she has finished with it.
pub fn Lawn.grazed(tether: Tether, plants: [Plant]) -> Lawn {
  claim result.original == plants and result.tether == tether
  claim every plant in result.standing { not result.tether.reaches(plant.at) }

  var lawn = Lawn(tether, plants)
  lawn.eat_all()
  lawn
}

// She doesn't bite through a fence, even at something that she could walk round to.
pub fn can_bite(goat: Point, plant: Point, fences: [Segment]) -> Bool {
  squared_distance(goat, plant) <= bite_radius * bite_radius and is_clear(goat, plant, fences)
}

pub fn Lawn.eat_around(edit self, goat: Point) {
  claim @original == old @original and @tether == old @tether

  // Nothing grows back, and nothing vanishes far from her or across a fence.
  claim @eaten.size >= old @eaten.size and @eaten[..old @eaten.size] == old @eaten
  claim every plant in @eaten[old @eaten.size..] {
    squared_distance(goat, plant.at) <= bite_radius * bite_radius
      and is_clear(goat, plant.at, @tether.fences)
  }

  @eat(goat)
}

pub fn Lawn.eat_all(edit self) {
  claim @original == old @original and @tether == old @tether
  claim every plant in @standing { not @tether.reaches(plant.at) }

  @eat(none)
}

// Eats whatever the rope allows, either within a bite of one spot or everywhere.
fn Lawn.eat(edit self, near: Point?) {
  var mouthful = List<Plant>(), spared = List<Plant>()
  for i, plant in @standing {
    invariant is_permutation(mouthful + spared, @standing[..i])

    is_near = if near is some(goat) { can_bite(goat, plant.at, @tether.fences) } else { true }
    if is_near and @tether.reaches(plant.at) { mouthful.push(plant) } else { spared.push(plant) }
  }

  @eaten.append(mouthful)
  @standing = spared
}

// What she has eaten at the end depends on the plan alone. So the forecast, a grazing that's
// watched and one that's skipped all give the same figures.
pub proof fn a_finished_lawn_has_lost_just_her_reach(lawn: Lawn, kind: Kind) {
  require every plant in lawn.standing { not lawn.tether.reaches(plant.at) }
  claim lawn.eaten.count(plant => plant.kind == kind)
    == lawn.original.count(plant => plant.kind == kind and lawn.tether.reaches(plant.at))
}
