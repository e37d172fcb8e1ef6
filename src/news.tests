import ./chores { offer_log }
import ./evening { max_party }
import ./gear { Item }
import ./night { set_rail }
import ./samples { left_hook, new_walker, night_of }

// What the coolest hook's rail reads.
pub fn coolest_rail(room: Room) -> Int {
  List.filled_by(hook_count, hook => room.warmth_at(Bay.all[hook / 2]) / 1000).sorted()[0]
}

// A full party's night, with the vents shut, in the first minute that no rail reads under
// `degrees`.
fn night_warmed_to(degrees: Int) -> Night {
  walkers = ["Jon", "Fay", "Ada", "Ben", "Cai", "Dov"].map(name => new_walker(name, gear: []))
  var night = night_of(walkers, :fog, logs: 3)
  while coolest_rail(night.room) != degrees {
    offer_log(edit night)
    _ = night.pass_minute()
  }

  night
}

fn boots_of(owner: Size) -> Item { Item.new(:leather_boots, owner, 850, 40_000) }

fn creak_of(owner: Size, bay: Bay = :over_stove) -> Event {
  :creaked(boots_of(owner), left_hook(bay))
}

test "a creak's advice goes by its own rail, from a reading of 30°" {
  (own, other, advice) = each(
    (29_900, 30_000, "Still hot, but cooling there."),
    (29_999, 29_000, "Still hot, but cooling there."),
    (30_000, 29_900, "It's too hot there!"),
    (30_000, 30_000, "No hook is cool. Open the vents!"),
  )
  var night = night_warmed_to(30)
  for bay in Bay.all { set_rail(edit night, bay, 30_000) }
  set_rail(edit night, :door_low, own)
  set_rail(edit night, :window_low, other)
  expect line(night, [creak_of(0, :door_low)]) == "A creak from Jon's leather boots. {advice}"
}

test "told briefly, a creak on a cool rail has the same words as any other" {
  expect line(night_warmed_to(29), [creak_of(0, :window_low), creak_of(1)])
    == "Jon's boots creaked! Fay's boots creaked!"
}

test "a brief line asks for the vents once, if no rail is under 30° and a vent isn't wide" {
  (degrees, roof_turns, window_turns) = (each(29, 30), each(0..=2), each(0..=2))
  var night = night_warmed_to(degrees)
  for _ in 0..roof_turns { night.turn_vent(:roof) }
  for _ in 0..window_turns { night.turn_vent(:window) }
  line = line(night, [creak_of(0), creak_of(1)])
  if degrees == 29 or (roof_turns, window_turns) == (2, 2) {
    expect line == "Jon's boots creaked! Fay's boots creaked!"
  } else {
    expect line == "Jon's boots creaked! Fay's boots creaked! Open the vents!"
  }
}

test "the call for the vents comes after the count, and more is counted to make room for it" {
  creaks = List.filled_by(4, owner => creak_of(owner))
  expect line(night_warmed_to(29), creaks)
    == "Jon's boots creaked! Fay's boots creaked! Ada's boots creaked! +1 more"
  expect line(night_warmed_to(30), creaks)
    == "Jon's boots creaked! Fay's boots creaked! +2 more Open the vents!"
  expect line(night_warmed_to(30), creaks[..3])
    == "Jon's boots creaked! Fay's boots creaked! +1 more Open the vents!"
}

test "there's room to call for the vents, even if every hook creaks as the fire goes out" {
  creaks = List.filled_by(hook_count, hook => creak_of(hook % max_party))
  expect line(night_warmed_to(30), [Event.fire_went_out] + creaks)
    == "The fire is out. Jon's boots creaked! +17 more Open the vents!"
}

test "only a creak calls for the vents" {
  night = night_warmed_to(30)
  cracks = List.filled_by(3, owner => Event.cracked(boots_of(owner)))
  expect line(night, cracks[..1]) == "Crack! That was Jon's leather boots."
  expect line(night, cracks) == "Jon's boots cracked! Fay's boots cracked! Ada's boots cracked!"
}

test "the gale's notice is first and whole, and a creak still calls for the vents" {
  (gale, creak) = (Event.gale_moved(:roof), creak_of(0))
  expect line(night_warmed_to(29), [gale, creak])
    == "The gale is on the roof vent. Jon's boots creaked!"
  expect line(night_warmed_to(30), [gale, creak])
    == "The gale is on the roof vent. Jon's boots creaked! Open the vents!"
  expect line(night_warmed_to(30), [gale, creak, creak_of(1)])
    == "The gale is on the roof vent. +2 more Open the vents!"
}
