// The gardener's verdict on a lawn.
import ./lawn { Lawn, Variety, is_tuft }

pub table Rosette | title: Str {
  bronze          | "Bronze"
  silver          | "Silver"
  gold            | "Gold"
}

// The percentage that has to be mown for each rosette.
pub data Targets { bronze: Int, silver: Int, gold: Int }

pub fn Targets.percent_for(self, rosette: Rosette) -> Int {
  match rosette {
    :bronze => @bronze
    :silver => @silver
    :gold => @gold
  }
}

pub fn Targets.rosette_for(self, percent: Int) -> Rosette? {
  Rosette.all.last_where(rosette => percent >= @percent_for(rosette))
}

pub data Loss { key variety: Variety, lost: Int, planted: Int }

pub data Report { tufts_eaten: Size, tufts_standing: Size, losses: List<Loss> }

pub fn Report.new(lawn: Lawn) -> Report {
  claim result.tufts_eaten + result.tufts_standing == lawn.original.count(is_tuft)
  claim result.losses.is_empty() == lawn.eaten.all(is_tuft)

  var losses = List<Loss>()
  for i, variety in Variety.all {
    invariant every plant in lawn.eaten {
      if plant.kind is :tulip(eaten) and Int(eaten) < i { not losses.is_empty() }
    }

    lost = lawn.eaten.count(plant => plant.kind == :tulip(variety))
    planted = lawn.original.count(plant => plant.kind == :tulip(variety))
    if lost > 0 { losses.push(Loss { variety, lost, planted }) }
  }

  Report {
    tufts_eaten: lawn.eaten.count(is_tuft),
    tufts_standing: lawn.standing.count(is_tuft),
    losses,
  }
}

pub fn Report.tufts(self) -> Int { @tufts_eaten + @tufts_standing }

// This is rounded down, so that a target is never shown as met before it is.
pub fn Report.percent_mown(self) -> Int { 100 * @tufts_eaten / max(@tufts(), 1) }

pub fn Report.tulips_lost(self) -> Int { @losses.sum(loss => loss.lost) }

pub fn Report.rosette(self, targets: Targets) -> Rosette? {
  claim result is none or @losses.is_empty()

  if @losses.is_empty() { targets.rosette_for(@percent_mown()) } else { none }
}
