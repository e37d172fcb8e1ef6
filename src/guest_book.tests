import extra/term_ui as ui
import ./air { Air, Share }
import ./gear { Kind }
import ./samples { new_walker }

const pleasant = Air.with_humidity(22 * degree, 500)

fn thing(kind: Kind, wetness: Share, celsius: Int = 20) -> Item {
  Item.new(kind, 0, wetness, celsius * degree)
}

// The thing after hours at this temperature, in air that's kept as given.
fn after_hanging(take item: Item, celsius: Int, around: Air, hours: Int) -> Item {
  for _ in 0..hours * 60 {
    var beside = around
    item.pass_minute(edit beside, celsius * degree)
  }

  item
}

fn entry_for(gear: List<Item>, puddles: Int = 0, hearth_air: Air = pleasant) -> Entry {
  walker = new_walker("Ada", gear: gear.map(item => item.kind))
  entry(Departure { walker, gear, hearth_air, puddles })
}

test "dry gear earns five stars, and warm socks a word of thanks" {
  gear = [thing(:wool_socks, 100, celsius: 30), thing(:leather_boots, 150), thing(:rain_coat, 0)]
  expect entry_for(gear) == Entry {
    name: "Ada",
    stars: 5,
    text: "Warm socks! Bliss. Boots dry to the toes. Coat light and dry.",
  }
}

test "a damp thing costs one star and a wet thing two, down to the last star" {
  expect entry_for([thing(:wool_socks, 160)]).stars == 4
  expect entry_for([thing(:wool_socks, 410)]).stars == 3
  expect entry_for([
    thing(:wool_socks, 900),
    thing(:canvas_boots, 900),
    thing(:wool_coat, 900),
  ]).stars == 1
}

test "a wet floor costs a star" {
  expect entry_for([], puddles: 299 * gram) == Entry { name: "Ada", stars: 5, text: "" }
  expect entry_for([], puddles: 300 * gram)
    == Entry { name: "Ada", stars: 4, text: "Then I stepped in a puddle." }
}

test "cracked leather costs three stars, however dry it is" {
  boots = after_hanging(thing(:leather_boots, 850), 55, pleasant, 10)
  expect boots.dryness() is :dry
  expect entry_for([boots]).stars == 2 and entry_for([boots]).text.contains("cooked my boots")
}

test "a dry outside doesn't fool anyone" {
  boots = after_hanging(thing(:leather_boots, 850), 28, pleasant, 4)
  expect entry_for([boots]).stars < 5
    and entry_for([boots]).text == "Boots dry outside, a bog inside."
}

test "a walker notices when water has settled on a cold thing" {
  socks = after_hanging(thing(:thin_socks, 50), 8, Air.with_humidity(22 * degree, 900), 2)
  expect entry_for([socks]).text == "My socks hung cold and caught the dew."
}

test "a cold or a stuffy room gets a mention" {
  expect entry_for([], hearth_air: Air.with_humidity(5 * degree, 950)).text.contains("freezing")
  expect entry_for([], hearth_air: Air.with_humidity(25 * degree, 950)).text.contains("Try a vent?")
}

// The table of remarks has nothing to say about cracked socks.
test "no socks are leather" {
  expect not Kind.all.any(kind => kind.shape == :socks and kind.is_leather)
}

// The page has three rows of 65 columns for each entry.
test "the longest entries fit on the page" {
  socks = remark(:socks, each(Finding.all.filter(found => found != :cracked)))
  gear = [socks, remark(:boots, each(Finding.all)), remark(:coat, each(Finding.all))]
  room = entry_for([], puddles: wet_floor, hearth_air: Air.with_humidity(25 * degree, 950)).text
  var session = ui.Session.new((65, 3))
  frame = session.render((edit provider) => with ui.View = edit provider {
    ui.text("{gear.join(" ")} {room}")
  })

  expect frame.text().contains("vent?")
}

test "what's said of a thing follows its wetness and warmth" {
  (wetness, celsius, said) = each(
    (159, 26, "Dry socks."),
    (159, 27, "Warm socks! Bliss."),
    (160, 27, "Clammy socks. Blisters by noon."),
    (409, 20, "Clammy socks. Blisters by noon."),
    (410, 20, "I had to wring out my socks."),
  )
  expect entry_for([thing(:wool_socks, wetness, celsius)]).text == said
}

test "a room is freezing under 14°, and stuffy from 80%" {
  expect entry_for([], hearth_air: Air.with_humidity(14 * degree - 1, 500)).text != ""
  expect entry_for([], hearth_air: Air.with_humidity(14 * degree, 799)).text == ""
  expect entry_for([], hearth_air: Air.with_humidity(14 * degree, 801)).text != ""
}

test star_row {
  1 => "★☆☆☆☆"
  4 => "★★★★☆"
  5 => "★★★★★"
}

fn sprayed(take item: Item, milligrams: Int) -> Item {
  expect item.take_spray(milligrams) == 0
  item
}

test "a walker blames the gale from 10 g, which costs no more stars" {
  (milligrams, text) =
    each((10_000, "The gale blew in on my coat."), (9500, "A damp coat, and a long ridge ahead."))
  var coat = sprayed(thing(:wool_coat, 300), milligrams)
  while coat.surface_percent() > 30 {
    var beside = pleasant
    coat.pass_minute(edit beside, 22 * degree)
  }

  expect (coat.surface_percent(), coat.core_percent(), coat.settled) == (30, 30, 0)
  expect entry_for([coat]) == Entry { name: "Ada", stars: 4, text }
}

test "the gale is forgiven once a thing has dried again" {
  coat = after_hanging(sprayed(thing(:wool_coat, 300), 100 * gram), 22, pleasant, 12)
  expect entry_for([coat]) == Entry { name: "Ada", stars: 5, text: "Coat light and dry." }
}

test "the gale is blamed before dew or a wet inside, but not before a crack" {
  socks = after_hanging(
    sprayed(thing(:thin_socks, 50), 10 * gram),
    8,
    Air.with_humidity(22 * degree, 900),
    2,
  )
  boots = sprayed(thing(:leather_boots, 850), 10 * gram)
  (aired, cooked) = (after_hanging(boots, 28, pleasant, 4), after_hanging(boots, 70, pleasant, 2))
  expect socks.settled >= 10 * gram and aired.surface_percent() <= 15 and cooked.wet_percent() > 15
  expect entry_for([socks, aired, cooked]).text
    == "The gale blew in on my socks. The gale blew in on my boots. You cooked my boots, and they split!"
}

test "water that ran off a sodden thing isn't held against the gale" {
  var socks = thing(:wool_socks, 900)
  expect socks.take_spray(100 * gram) == 95 * gram
  expect entry_for([socks]).text == "I had to wring out my socks."
}

test "the gale is still blamed for water that has been shaken out again" {
  var coat = sprayed(thing(:wool_coat, 236), 10 * gram), beside = pleasant
  expect coat.shake(edit beside, 0) / gram == 5 and coat.dryness() is :damp
  expect entry_for([coat]).text == "The gale blew in on my coat."
}
