// The words for what happened in a minute, fitted to one line of the screen.
import ./evening { clock }
import ./gear { safe_for_leather }
import ./guest_book
import ./night { Event, Night }
import ./plan { Bay, bay_of, hook_count }
import ./room { Room }
import ./vents { Vent }

// What's left of the screen's 80 columns after a notice's time.
const width = 73

// One line for a minute's events: in full if there's room, or else briefly for as many as fit.
pub fn line(night: Night, events: [Event]) -> Text {
  claim result.char_count() <= 73

  // No other news crowds out the call for the vents, and it's never added without need.
  spec is_called_for = events.any(event => event is :creaked(_, _)) and needs_vents(night.room)
  claim if is_called_for { result.contains("Open the vents!") }
  claim if result.ends_with("Open the vents!") { is_called_for }

  in_full = events.map(event => describe(night, event)).join(" ")
  if in_full.char_count() <= width { return in_full }

  mentions = events.map(event => mention(night, event))
  has_call = events.any(event => calls_for_vents(night.room, event))
  advice = if has_call { " Open the vents!" } else { "" }
  var brief = mentions.join(" ") + advice, untold = 0
  while brief.char_count() > width {
    invariant if advice.is_empty() {
      not brief.ends_with("vents!")
    } else {
      brief.ends_with("Open the vents!")
    }

    untold += 1
    brief = "{mentions[..mentions.size - untold].join(" ")} +{untold} more{advice}"
  }

  brief
}

fn calls_for_vents(room: Room, event: Event) -> Bool {
  event is :creaked(_, _) and needs_vents(room)
}

// No rail is cool enough to move leather to, and the vents could let out more heat. The hearth has
// no rail.
fn needs_vents(room: Room) -> Bool {
  claim result
    == ((room.vents.roof != :wide or room.vents.window != :wide)
      and every hook in 0..hook_count { room.warmth_at(bay_of(hook)) / 1000 >= 30 })

  Bay.all.all(bay => bay is :hearth or room.warmth_at(bay) >= safe_for_leather)
    and Vent.all.any(vent => room.vents.opening(vent) != :wide)
}

fn describe(night: Night, event: Event) -> Text {
  // These, and the claims of `mention`, settle how a joined line of news ends.
  claim result.ends_with("vents!") == (event is :creaked(_, _) and needs_vents(night.room))
  claim result.size >= "vents!".size

  // A creak never sends the keeper away from a cool rail, or soothes them about a hot one.
  claim if event is :creaked(_, hook) {
    if night.room.warmth_at(bay_of(hook)) / 1000 < 30 {
      result.ends_with("Still hot, but cooling there.")
    } else if needs_vents(night.room) {
      result.ends_with("No hook is cool. Open the vents!")
    } else {
      result.ends_with("It's too hot there!")
    }
  }

  match event {
    :arrived(walker) => "{walker.name} comes in dripping, and will leave at {clock(walker.leaves)}."
    :left(departure) =>
      "{departure.walker.name} sets off: {guest_book.star_row(guest_book.entry(departure).stars)}"
    :creaked(item, _) if calls_for_vents(night.room, event) =>
      "A creak from {night.title_of(item)}. No hook is cool. Open the vents!"
    :creaked(item, hook) if night.room.warmth_at(bay_of(hook)) < safe_for_leather =>
      "A creak from {night.title_of(item)}. Still hot, but cooling there."
    :creaked(item, _) => "A creak from {night.title_of(item)}. It's too hot there!"
    :cracked(item) => "Crack! That was {night.title_of(item)}."
    :fire_went_out => "The fire has gone out."
    :gale_moved(vent) => gale_notice(vent)
  }
}

fn mention(night: Night, event: Event) -> Text {
  claim not result.ends_with("vents!")
  claim result.size >= "vents!".size

  match event {
    :arrived(walker) => "{walker.name} is in."
    :left(departure) => "{departure.walker.name} sets off."
    :creaked(item, _) => "{night.owner_of(item).name}'s {item.kind.shape} creaked!"
    :cracked(item) => "{night.owner_of(item).name}'s {item.kind.shape} cracked!"
    :fire_went_out => "The fire is out."
    :gale_moved(vent) => gale_notice(vent)
  }
}

table gale_notice(vent: Vent?) -> Str {
  some(:roof)   => "The gale is on the roof vent."
  some(:window) => "The gale is on the window."
  none          => "The gale has dropped."
}
