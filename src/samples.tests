// The gear, walkers and nights that tests start from.
import random
import ./air { Share, degree }
import ./evening { Evening, Minute, Walker, Weather, max_party }
import ./gale { Gale }
import ./gear { Item, Kind }
import ./night { Night }
import ./plan { Bay, Hook }

// This doesn't ask `plan.hooks_in`, so that a slip there can't move the tests' hooks too.
pub fn left_hook(bay: Bay) -> Hook { 2 * Int(bay) }

pub fn soaked(kind: Kind, owner: Size = 0) -> Item { Item.new(kind, owner, 850, 5 * degree) }

pub fn new_walker(
  name: Str,
  arrives: Minute = 0,
  leaves: Minute = 700,
  gear: List<Kind> = [:wool_socks, :leather_boots, :rain_coat],
  wetness: Share = 850,
) -> Walker {
  Walker { name, arrives, leaves, gear, wetness }
}

pub fn night_of(
  walkers: List<Walker>,
  weather: Weather = :drizzle,
  gale: Gale? = none,
  logs: Size = 20,
) -> Night {
  Night(Evening { weather, walkers, gale }, logs)
}

pub fn random_night(
  edit rng: random.Rng,
  weather: Weather,
  party_size: Size = max_party,
  has_gale: Bool = false,
  logs: Size = 20,
) -> Night {
  walkers = Evening(edit rng, weather, party_size).walkers
  night_of(walkers, weather, if has_gale { Gale(edit rng) } else { none }, logs)
}
