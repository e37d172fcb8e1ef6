// These play whole weeks, to check that care is rewarded and that each chore matters.
import ./air { degree }
import ./chores { offer_log, set_vent }
import ./gear { Item, safe_for_leather }
import ./plan { Hook, bay_of, hook_count }
import ./vents { Opening, Vent, Vents }

type Fire = untended | rationed | roaring
type Airing = fixed(Vents) | judged
data Keeper { arranges: Bool = true, fire: Fire = :rationed, airing: Airing = :judged }

// Spreads the basket over what's left of the night.
fn wants_log(night: Night, fire: Fire) -> Bool {
  last = night.evening.walkers.map(walker => walker.leaves).max() else panic("nobody came")
  stove = night.room.stove
  match fire {
    :untended => false
    :roaring => true
    :rationed => stove.fuel <= (stove.logs * 166_000 / (last - night.time) - 1500).clamp(0, 1400)
  }
}

fn air_the_room(edit night: Night, airing: Airing) {
  humidity = night.room.air_in(:left_high).humidity_percent()
  if airing is :fixed(vents) {
    for vent in Vent.all { set_vent(edit night, vent, vents.opening(vent)) }
  } else if night.room.gust is some(gust) and gust.is_wet {
    // The sheltered vent does the roof's usual job. A dry gale is welcome.
    set_vent(edit night, gust.vent, :shut)
    set_vent(edit night, gust.vent.other(), if humidity > 50 { :wide } else { :ajar })
  } else {
    set_vent(edit night, :roof, if humidity > 50 { :wide } else { :ajar })
    set_vent(edit night, :window, if humidity > 40 { :ajar } else { :shut })
  }
}

fn urgency(night: Night, item: Item) -> Int {
  if item.wet_percent() < 12 { return item.wet_percent() - 12 }
  item.wet_percent() * 100_000 / item.kind.wicking / (night.owner_of(item).leaves - night.time)
}

// From the warmest hook down, hangs the most urgent thing that can stand the heat.
fn arrange(edit night: Night) {
  hooks = List
    .filled_by(hook_count, hook => Hook(hook))
    .sorted_by(hook => -night.room.warmth_at(bay_of(hook)))
  for rank, hook in hooks {
    is_hot = night.room.warmth_at(bay_of(hook)) > safe_for_leather + degree
    best = hooks[rank..].max_by(other => match night.room.hooks[other] {
      some(item) if is_hot and item.kind.is_leather and item.wet_percent() > 25 => -200
      some(item) => urgency(night, item)
      none => -100
    })

    if best is some(other) { night.swap(hook, other) }
  }
}

fn keep_night(edit night: Night, keeper: Keeper) {
  while not night.is_over() {
    if wants_log(night, keeper.fire) { offer_log(edit night) }
    if night.time % 30 == 0 {
      air_the_room(edit night, keeper.airing)
      if keeper.arranges { arrange(edit night) }
    }

    _ = night.pass_minute()
  }
}

fn keep_week(seed: Int, keeper: Keeper) -> Week {
  var week = Week(seed)
  loop {
    keep_night(edit week.tonight, keeper)
    if week.is_last_night() { return week }
    week.begin_next_night()
  }
}

// The share of the possible stars that a keeper earns over a few weeks.
fn percent_earned(keeper: Keeper) -> Int {
  scores = [1, 2, 3, 4].map(seed => keep_week(seed, keeper).score())
  scores.sum(each_week => each_week.stars) * 100 / scores.sum(each_week => each_week.possible)
}

test "a careful keeper earns most of the stars" { expect percent_earned(Keeper {}) >= 85 }

test "neglecting any one chore costs stars, and so does overdoing it" {
  (lazy, percent_lost) = each(
    (Keeper { arranges: false }, 15),
    (Keeper { fire: :untended }, 50),
    (Keeper { fire: :roaring }, 40),
    (Keeper { airing: :fixed(Vents { roof: :shut, window: :shut }) }, 20),
    (Keeper { airing: :fixed(Vents { roof: :ajar, window: :ajar }) }, 10),
    (Keeper { airing: :fixed(Vents { roof: :wide, window: :wide }) }, 5),
  )
  expect percent_earned(lazy) <= percent_earned(Keeper {}) - percent_lost
}

test "heeding the gale earns five points more than any one setting of the vents" {
  careful = percent_earned(Keeper {})
  for roof in Opening.all {
    for window in Opening.all {
      // The percents are rounded down, so five whole points could be less than five.
      expect careful - percent_earned(Keeper { airing: :fixed(Vents { roof, window }) }) > 5
    }
  }
}

test "a seed always gives the same week, with every kind of weather once" (seed: Int) {
  evenings = Week(seed).evenings
  expect evenings == Week(seed).evenings and evenings[0].weather == :drizzle
  expect Set.of(evenings.map(planned => planned.weather)).size == 7
}

test "the week has a page for each night, and an entry for each walker" {
  week = keep_week(1, Keeper { fire: :untended })
  expect week.pages().map(page => page.size) == [2, 3, 4, 4, 5, 5, 6]
  expect week.score().possible == 145
}

test "logs that aren't burned are kept" {
  expect keep_week(1, Keeper { fire: :untended }).tonight.room.stove.logs == 7 * daily_logs
}

test "the verdict follows the share of the stars" {
  expect Score { stars: 145, possible: 145 }.verdict().contains("three passes")
  expect Score { stars: 29, possible: 145 }.verdict().contains("drier outside")
}

test "each night's page is kept as it was written, in the order that its walkers left" {
  var week = Week(1), written = List<List<Entry>>()
  loop {
    keep_night(edit week.tonight, Keeper { arranges: false })
    walkers = week.tonight.evening.walkers.sorted_by(walker => walker.leaves)
    expect week.page().map(entry => entry.name) == walkers.map(walker => walker.name)
    written.push(week.page())
    expect week.pages() == written
    if week.is_last_night() { break }
    week.begin_next_night()
  }
}

test "each verdict begins at its own percent" {
  (lowest, highest, words) = each(
    (0, 39, "drier outside"),
    (40, 59, "sleeping in their wet things"),
    (60, 79, "A decent hut"),
    (80, 94, "guidebook"),
    (95, 100, "three passes"),
  )
  expect Score { stars: each(lowest, highest), possible: 100 }.verdict().contains(words)
}

test "every night but the first has a gale, which drops before anyone has left" (seed: Int) {
  evenings = Week(seed).evenings
  expect evenings[0].gale is none
  for planned in evenings[1..] {
    expect planned.gale is some(coming)
      and planned.walkers.all(walker => coming.drops() <= walker.leaves)
  }
}

// Players pass seeds on, so a seed's week mustn't change. The last night's walkers depend on the
// draws for every night before it.
test "a seed keeps its weather, walkers, times and gear" {
  evenings = Week(3).evenings
  expect evenings.map(planned => planned.weather)
    == [:drizzle, :snow, :breeze, :sleet, :rain, :frost, :fog]
  expect (evenings[0].walkers + evenings[6].walkers).map(
    walker => "{walker.name} {walker.arrives} {walker.leaves} {walker.wetness} {walker.gear}"
  )
    == [
      "Jon 0 750 751 [wool_socks, leather_boots, rain_coat]",
      "Fay 20 750 653 [wool_socks, leather_boots, rain_coat]",
      "Hal 0 690 847 [wool_socks, leather_boots, leather_coat]",
      "Wyn 30 660 844 [wool_socks, canvas_boots, leather_coat]",
      "Ned 50 600 844 [thin_socks, canvas_boots, leather_coat]",
      "Jon 80 690 804 [wool_socks, leather_boots, rain_coat]",
      "Cai 120 660 883 [wool_socks, leather_boots, rain_coat]",
      "Kit 210 840 871 [wool_socks, leather_boots, leather_coat]",
    ]
}
