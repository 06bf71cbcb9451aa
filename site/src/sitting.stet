// A chase together with what the page needs to show it.
import ./plan { Plan }
import ./rules/chase { Chase }
import ./rules/solver { Solution }
import ./setup { Setup }

pub data Sitting { title: Text, setup: Setup, plan: Plan, chase: Chase, has_had_hint: Bool = false }

// `solution` is that of the setup's place. The result is none if the chase can't be offered.
pub fn Sitting.open(title: Str, setup: Setup, solution: Frozen<Solution>) -> Sitting? {
  plan = setup.place.plan()
  if plan.words != solution.floor.words { panic("the solution is for another place") }
  Sitting { title, setup, plan, chase: try setup.chase(solution) }
}
