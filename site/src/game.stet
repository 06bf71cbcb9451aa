// The chase that's being played. The views read these vars, and change them by the functions here.
import ./order_paper { listings }
import ./plan { Plan }
import ./rules/chase { Chase }
import ./setup { Setup, solve_place }

pub data Sitting { title: Text, setup: Setup, plan: Plan, chase: Chase }

pub var sitting = first_sitting()

pub live plan = @sitting.plan
pub live chase = @sitting.chase
pub live shown = @chase.position()

fn first_sitting() -> Sitting {
  setup = listings[0].setup
  offered = setup.chase(solve_place(setup.place)) else panic("every listed chase can be won")
  Sitting { title: listings[0].title, setup, plan: setup.place.plan(), chase: offered }
}
