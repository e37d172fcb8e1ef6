// A week as the hut's keeper: seven nights that share one woodpile and one guest book.
import random
import ./evening { Evening, Weather }
import ./gale { Gale }
import ./guest_book { Entry, max_stars }
import ./night { Night }

pub const party_sizes = [2, 3, 4, 4, 5, 5, 6]

// The porter brings this many logs each day, and what's left in the basket is kept.
pub const daily_logs = 10

pub type Week {
  pub readonly seed: Int,
  pub readonly evenings: List<Evening>,
  pub tonight: Night,
  // The guest book's page for each night before this one.
  pub readonly earlier_pages: List<List<Entry>> = [],
}
  // A page that's been turned is never changed.
  claim every method {
    (old @earlier_pages).is_prefix_of(@earlier_pages) and @evenings == old @evenings
  }

// Every kind of weather comes once, beginning with drizzle. Every night but the first has a gale.
pub fn Week.new(seed: Int) -> Week {
  claim every at, planned in result.evenings { (planned.gale is none) == (at == 0) }
  claim result.evenings.first() == result.tonight.evening

  var rng = random.new(seed), later = Weather.all.filter(weather => weather != :drizzle)
  rng.shuffle(edit later)

  var evenings = List<Evening>()
  for at, weather in [Weather.drizzle] + later {
    evenings.push(Evening(edit rng, weather, party_sizes[at]))
  }

  // Players pass seeds on, so the draws must stay in this order, with the gales last.
  for at in 1..evenings.size {
    invariant every other, planned in evenings { (planned.gale is not none) == (0 < other < at) }

    evenings[at].gale = Gale(edit rng)
  }

  Week { seed, evenings, tonight: Night(evenings[0], daily_logs) }
}

pub fn Week.night_number(self) -> Int { @earlier_pages.size + 1 }
pub fn Week.is_last_night(self) -> Bool { @night_number() == @evenings.size }

// What those who have left so far tonight wrote.
pub fn Week.page(self) -> List<Entry> {
  claim result.size == @tonight.departures.size
  claim every at, gone in @tonight.departures {
    result[at].name == gone.walker.name
      and result[at].stars == guest_book.stars(gone.gear, gone.puddles)
  }

  @tonight.departures.map(departure => guest_book.entry(departure))
}

pub fn Week.pages(self) -> List<List<Entry>> { @earlier_pages + [@page()] }

pub fn Week.begin_next_night(edit self) {
  require @tonight.is_over() and not @is_last_night()

  claim @earlier_pages == old @earlier_pages + [(old self).page()]
  claim @tonight.evening == @evenings[@earlier_pages.size] and @tonight.time == 0
  claim @tonight.room.stove.logs == old @tonight.room.stove.logs + 10

  @earlier_pages.push(@page())
  @tonight = Night(@evenings[@earlier_pages.size], @tonight.room.stove.logs + daily_logs)
}

pub data Score { stars: Int, possible: Int }

pub fn score(entries: [Entry]) -> Score {
  claim result.stars == entries.sum(entry => entry.stars) and result.possible == 5 * entries.size

  Score { stars: entries.sum(entry => entry.stars), possible: entries.size * max_stars }
}

pub fn Week.score(self) -> Score {
  claim result.stars
    == @earlier_pages.sum(page => page.sum(entry => entry.stars))
      + @page().sum(entry => entry.stars)
  claim result.possible == 5 * (@earlier_pages.sum(page => page.size) + @tonight.departures.size)

  pages = @pages()
  proof entries_add_up(pages)
  score(pages.flat_map(page => page))
}

proof fn entries_add_up(pages: [List<Entry>]) {
  claim pages.flat_map(page => page).size == pages.sum(page => page.size)
}

table verdict_at(percent: Int) -> Str {
  95..=100 => "Walkers cross three passes just to dry their socks here."
  80..=94  => "The guidebook gives the hut a star, for its drying room."
  60..=79  => "A decent hut, they say. Bring spare socks."
  40..=59  => "Walkers have taken to sleeping in their wet things."
  else     => "Word in the valley is that it's drier outside."
}

pub fn Score.verdict(self) -> Str {
  require @possible > 0

  verdict_at(@stars * 100 / @possible)
}
