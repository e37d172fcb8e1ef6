// The terms that the room's claims are written in. None of this runs.
//
// Where these spell out a figure or a formula that the code has too, that's on purpose. If they
// shared it, one slip would change both the code and its check.
part of room

// ---- The account of water ----

pub spec fn water_in_gear(hooks: [Item?]) -> Int { hooks.sum(hook => water_on(hook)) }

pub spec fn water_in_air(bays: [Air]) -> Int { bays.sum(bay_air => bay_air.vapour) }

spec fn hung_in(hooks: [Item?; hook_count], bay: Int) -> Int {
  water_on(hooks[2 * bay]) + water_on(hooks[2 * bay + 1])
}

// The water that a vent carries out in a minute, which is negative if the night is the moister.
spec fn carried_out(room: Room, vent: Vent) -> Int {
  exchange = room.vents.exchange(vent, room.gust)
  (room.air[Int(vent.bay)].vapour - room.outdoors.vapour) * exchange / 1000
}

// ---- Condensation ----

spec fn air_over(bays: [Air; bay_count], column: Int) -> Int {
  Bay.all.sum(bay => if bay.column == column { bays[Int(bay)].vapour } else { 0 })
}

// What a bay's air has beyond what it can hold, where it is or at its coldest surface.
spec fn excess(bay_air: Air, bay: Bay, outdoors: Temperature) -> Int {
  bay_air.vapour
    - min(capacity(bay_air.temperature), capacity(coldest_surface(bay, bay_air, outdoors)))
}

// ---- Gear on its hooks ----

// How many of one walker's things are of this kind.
pub spec fn count_hung(hooks: [Item?], owner: Int, kind: Kind) -> Int {
  hooks.count(hook => hook?.owner == owner and hook?.kind == kind)
}

pub spec fn is_same_thing(later: Item?, earlier: Item?) -> Bool {
  later?.owner == earlier?.owner
    and later?.kind == earlier?.kind
    and later?.next_shake == earlier?.next_shake
    and (later?.strain else 0) >= (earlier?.strain else 0)
}

// It has had one minute's warming or cooling, and one minute's strain.
pub spec fn hung_a_minute(later: Item?, earlier: Item?, warmth: Temperature) -> Bool {
  (some(item), some(was)) = (later, earlier) else return true
  item.temperature == toward(was.temperature, warmth, was.kind.warming)
    and item.strain == was.strain + rushing(item)
}

spec fn dried_from_outside(later: Item?, earlier: Item?) -> Bool {
  water_on(later) >= (earlier?.core else 0)
}

// ---- Leather ----

// If it's cracked, it was already a quarter of the way there.
spec fn had_warning(later: Item?, earlier: Item?) -> Bool {
  (later?.strain else 0) < 600_000 or (earlier?.strain else 0) >= 150_000
}

// If it's any closer to a crack, it's over 30°, and a walker wouldn't call its inside dry.
spec fn harmed_only_if_rushed(later: Item?, earlier: Item?) -> Bool {
  (some(item), some(was)) = (later, earlier) else return true
  item.strain == was.strain
    or (item.temperature > 30_000 and item.core >= 160 * item.kind.core_grams)
}

// ---- The gale's spray ----

// The milligrams of spray that a bay gets in the coming minute, in NOTES.md's own figures.
spec fn spray_into(room: Room, bay: Bay) -> Int {
  some(Gust { vent, is_wet: true }) = room.gust else return 0
  opening = match (vent, bay) {
    (:roof, :right_high) => room.vents.roof
    (:window, :window_low) => room.vents.window
    else => return 0
  }

  match opening {
    :shut => 0
    :ajar => 1000
    :wide => 6000
  }
}

spec fn all_spray(room: Room) -> Int {
  spray_into(room, :right_high) + spray_into(room, :window_low)
}

// What the thing on a hook takes of that: half, or as much as its surface has room for.
spec fn spray_on(room: Room, hook: Hook) -> Int {
  item = room.hooks[hook] else return 0
  min(spray_into(room, bay_of(hook)) / 2, 1000 * item.kind.surface_grams - item.surface)
}

// What's left of a bay's spray once the things on its hooks have taken theirs.
spec fn run_off_in(room: Room, bay: Bay) -> Int {
  if bay is :hearth { return 0 }
  spray_into(room, bay) - spray_on(room, 2 * Int(bay)) - spray_on(room, 2 * Int(bay) + 1)
}

// It has this much more spray on its surface, and is otherwise just as it was.
spec fn only_sprayed(later: Item?, earlier: Item?, spray: Int) -> Bool {
  (some(item), some(was)) = (later, earlier) else return later == earlier
  item.surface == was.surface + spray
    and item.spray_taken == was.spray_taken + spray
    and item.next_shake == was.next_shake
    and (item.kind, item.owner, item.core, item.temperature, item.strain, item.settled)
      == (was.kind, was.owner, was.core, was.temperature, was.strain, was.settled)
}

// ---- Shakes ----

// This much has gone from the surface of the thing on a hook into its bay's air. But for that
// thing's wait, nothing else in the room has changed.
pub spec fn only_shaken(later: Room, earlier: Room, hook: Hook, thrown: Int) -> Bool {
  (some(item), some(was)) = (later.hooks[hook], earlier.hooks[hook]) else return false
  item.surface == was.surface - thrown
    and (item.kind, item.owner, item.core, item.temperature, item.strain)
      == (was.kind, was.owner, was.core, was.temperature, was.strain)
    and (item.settled, item.spray_taken) == (was.settled, was.spray_taken)
    and (later.puddles, later.vented, later.packed, later.brought_in)
      == (earlier.puddles, earlier.vented, earlier.packed, earlier.brought_in)
    and (later.stove, later.vents, later.gust, later.outdoors)
      == (earlier.stove, earlier.vents, earlier.gust, earlier.outdoors)
    and (every other in 0..hook_count {
      other == hook or later.hooks[other] == earlier.hooks[other]
    })
    and every bay in 0..bay_count {
      later.air[bay].temperature == earlier.air[bay].temperature
        and later.air[bay].vapour
          == earlier.air[bay].vapour + if bay == hook / 2 { thrown } else { 0 }
    }
}
