// The garden that's being played, and the plan for it.
import ./rules/levels
import ./rules/plan { Plan }

pub live level = levels.all[0]
pub var plan = levels.all[0].opening_plan

pub fn adopt(next: Plan) { @plan = next }
