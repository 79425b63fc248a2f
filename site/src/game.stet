// The garden that's being played, and the plan for it.
import ./rules/fans { fans_of }
import ./rules/levels
import ./rules/plan { RopeLength }

pub live level = levels.all[0]
pub var plan = levels.all[0].opening_plan

pub live plants = @level.garden.plants()
pub live tether = @plan.tether(@level.garden)
pub live arcs = fans_of(@tether)

pub fn set_rope(length: Int) { @plan.rope = RopeLength.of(length) else return }
