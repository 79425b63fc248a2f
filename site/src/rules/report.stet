// The gardener's verdict on a lawn.
import ./lawn { Lawn, Variety, is_tuft }

pub table Rosette | title: Str {
  bronze          | "Bronze"
  silver          | "Silver"
  gold            | "Gold"
}

// The percentage that has to be mown for each rosette.
pub data Targets { bronze: Int, silver: Int, gold: Int } where 0 < bronze < silver < gold <= 100

pub fn Targets.percent_for(self, rosette: Rosette) -> Int {
  match rosette {
    :bronze => @bronze
    :silver => @silver
    :gold => @gold
  }
}

pub fn Targets.rosette_for(self, percent: Int) -> Rosette? {
  claim match result {
    none => percent < @bronze
    some(:bronze) => @bronze <= percent < @silver
    some(:silver) => @silver <= percent < @gold
    some(:gold) => @gold <= percent
  }

  Rosette.all.last_where(rosette => percent >= @percent_for(rosette))
}

pub data Shortfall { rosette: Rosette, percent: Int }

// The next rosette up, and how much more has to be mown for it.
pub fn Targets.shortfall_at(self, percent: Int) -> Shortfall? {
  claim (result is none) == (@rosette_for(percent) == :gold)

  // That much more would win it, and any less would change nothing.
  claim if result is some(short) {
    short.percent > 0
      and short.rosette != @rosette_for(percent)
      and @rosette_for(percent + short.percent) == short.rosette
      and @rosette_for(percent + short.percent - 1) == @rosette_for(percent)
  }

  rosette = try Rosette.all.first_where(it => percent < @percent_for(it))
  Shortfall { rosette, percent: @percent_for(rosette) - percent }
}

pub data Loss { key variety: Variety, lost: Int, planted: Int } where lost > 0

spec fn is_listed(variety: Variety, losses: [Loss]) -> Bool {
  any loss in losses { loss.variety == variety }
}

pub data Report { tufts_eaten: Size, tufts_standing: Size, losses: List<Loss> }

pub fn Report.new(lawn: Lawn) -> Report {
  claim result.tufts_eaten + result.tufts_standing == lawn.original.count(is_tuft)
  claim result.tufts_eaten == lawn.eaten.count(plant => plant.kind == :tuft)
  claim result.losses.is_empty() == lawn.eaten.all(is_tuft)

  // Each variety that she has eaten is listed once, with the right counts.
  claim every plant in lawn.eaten {
    if plant.kind is :tulip(eaten) { is_listed(eaten, result.losses) }
  }

  claim every n in 1..result.losses.size {
    Int(result.losses[n - 1].variety) < Int(result.losses[n].variety)
  }

  claim every loss in result.losses {
    loss.lost == lawn.eaten.count(plant => plant.kind == :tulip(loss.variety))
      and loss.planted == lawn.original.count(plant => plant.kind == :tulip(loss.variety))
  }

  var losses = List<Loss>()
  for i, variety in Variety.all {
    invariant every plant in lawn.eaten {
      if plant.kind is :tulip(eaten) and Int(eaten) < i { is_listed(eaten, losses) }
    }

    invariant every loss in losses { Int(loss.variety) < i }

    lost = lawn.eaten.count(plant => plant.kind == :tulip(variety))
    planted = lawn.original.count(plant => plant.kind == :tulip(variety))
    if lost > 0 { losses.push(Loss { variety, lost, planted }) }
  }

  Report {
    tufts_eaten: lawn.eaten.count(is_tuft),
    tufts_standing: lawn.standing.count(is_tuft),
    losses,
  }
}

pub fn Report.tufts(self) -> Int { @tufts_eaten + @tufts_standing }

// This is rounded down, so that a target is never shown as met before it is.
pub fn Report.percent_mown(self) -> Int {
  spec whole = @tufts_eaten + @tufts_standing
  claim if whole == 0 {
    result == 0
  } else {
    result * whole <= 100 * @tufts_eaten < (result + 1) * whole
  }

  claim 0 <= result <= 100

  // A lawn isn't called fully mown while a tuft stands.
  claim result < 100 or @tufts_standing == 0

  100 * @tufts_eaten / max(@tufts(), 1)
}

pub fn Report.tulips_lost(self) -> Int {
  claim result >= 0 and (result == 0) == @losses.is_empty()

  @losses.sum(loss => loss.lost)
}

pub fn Report.rosette(self, targets: Targets) -> Rosette? {
  claim result is none or @losses.is_empty()
  claim if @losses.is_empty() { result == targets.rosette_for(@percent_mown()) }

  // Rounding never wins a rosette.
  claim if result is some(won) {
    100 * @tufts_eaten >= targets.percent_for(won) * (@tufts_eaten + @tufts_standing)
  }

  if @losses.is_empty() { targets.rosette_for(@percent_mown()) } else { none }
}
