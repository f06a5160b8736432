// Short ways to write a list of confusions, each as what's seen and then what's meant. It isn't a
// .tests file, since the scripts in test/ use it too.

import random
import ../../engine/confusions { Confusion, Cost }

pub type Costs = List<(Str, Str, Cost)>

pub fn with_costs(costs: [(Str, Str, Cost)]) -> List<Confusion> {
  costs.map(((seen, meant, cost)) => Confusion { seen, meant, cost })
}

pub fn at_cost(cost: Cost, pairs: [(Str, Str)]) -> List<Confusion> {
  pairs.map(((seen, meant)) => Confusion { seen, meant, cost })
}

// Each costs from 1 to `dearest`.
pub fn at_random_costs(
  pairs: [(Str, Str)],
  edit rng: random.Rng,
  dearest: Cost = 3,
) -> List<Confusion> {
  pairs.map(((seen, meant)) => Confusion { seen, meant, cost: 1 + rng.below(dearest) })
}
