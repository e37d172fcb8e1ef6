// The state of the interface, and what the keeper can do. This knows nothing about the screen.
import ./air { gram }
import ./cursor { Direction }
import ./evening { clock }
import ./gear { Item }
import ./news
import ./night { Event, Night, passes_a_quarter }
import ./plan { Hook, hook_count }
import ./week { Week }

// How long each of the night's minutes takes.
pub table Pace | beat: Duration | mark: Str {
  slow         | 500ms          | "▶"
  steady       | 200ms          | "▶▶"
  fast         | 60ms           | "▶▶▶"
}

pub data Notice { text: Text, is_warning: Bool = false }

pub type Stage = evening | night | guest_book | week_end

// The night stands still while one of these is open.
pub type Dialog = help | more_help | quit

pub data App {
  week: Week,
  stage: Stage = :evening,
  dialog: Dialog? = none,
  cursor: Hook = 0,
  // A thing that's been picked up stays on its hook, and dries there, until it's put down.
  lifted: Hook? = none,
  pace: Pace = :steady,
  is_paused: Bool = true,
  notice: Notice = Notice { text: "" },
}

pub fn App.new(seed: Int) -> App { App { week: Week(seed) } }

// Goes on from a page to whatever follows it. A night goes on only by running its course.
pub fn App.turn_page(edit self) {
  match @stage {
    :evening => {
      (@stage, @cursor, @is_paused) = (:night, 0, true)
      @announce("The first walker is in. Arrange the racks, then press Space to run.", false)
    }
    :night => {}
    :guest_book if @week.is_last_night() => @stage = :week_end
    :guest_book => {
      @week.begin_next_night()
      @stage = :evening
    }
    :week_end => self = App(@week.seed +% 1)
  }
}

pub fn App.has_week_to_lose(self) -> Bool {
  match @stage {
    :evening => @week.night_number() > 1
    :night | :guest_book => true
    :week_end => false
  }
}

pub fn App.night(self) -> read Night { @week.tonight }

pub fn App.move_cursor(edit self, direction: Direction) {
  @cursor = cursor.moved(@cursor, direction)
}

// Picks up what's at the cursor, or hangs what's held there, in exchange for whatever was.
pub fn App.use_hook(edit self) {
  if @lifted.take() is some(from) {
    @week.tonight.swap(from, @cursor)
  } else if @night().room.hooks[@cursor] is not none {
    @lifted = @cursor
  }
}

pub fn App.held(self) -> Item? { @night().room.hooks[try @lifted] }

// Shakes what's at the cursor, whatever is held.
pub fn App.shake(edit self) {
  claim @is_paused == old @is_paused and @week.tonight.time == old @week.tonight.time
  claim @lifted == old @lifted
  claim every hook in 0..hook_count {
    hook == old @cursor
      or @week.tonight.room.hooks[hook] == (old self).week.tonight.room.hooks[hook]
  }

  item = @night().room.hooks[@cursor] else return
  title = @night().title_of(item)
  thrown = @week.tonight.shake(@cursor) catch refusal {
    return @announce("{title} can be shaken again at {clock(refusal.next_shake)}.", true)
  }

  if thrown < gram {
    @announce("Hardly anything comes out of {title}.", false)
  } else {
    @announce("You shake {thrown / gram} g out of {title}.", false)
  }
}

pub fn App.feed_stove(edit self) {
  @week.tonight.feed_stove() catch refusal { return @announce(refusal.message, true) }
  @announce("A log goes in.", false)
}

pub fn App.run_at(edit self, pace: Pace) {
  @pace = pace
  @is_paused = false
}

pub fn App.pass_minute(edit self) {
  // The clock stops for an arrival, and for a dead fire that the keeper has a log for.
  claim if @week.tonight.evening.walkers.any(walker => walker.arrives == @week.tonight.time) {
    @is_paused
  }

  claim if old @week.tonight.room.stove.fuel > 0
      and @week.tonight.room.stove.fuel == 0
      and @week.tonight.room.stove.logs >= 1 {
    @is_paused
  }

  claim every hook in 0..hook_count {
    if passes_a_quarter((old self).week.tonight.room.hooks[hook], @week.tonight.room.hooks[hook]) {
      @is_paused
    }
  }

  // It stops as the gale begins, turns and drops.
  claim if @week.tonight.evening.gale is some(gale)
      and @week.tonight.time - gale.begins is 0 | 120 | 240 {
    @is_paused
  }

  events = @week.tonight.pass_minute()

  // Its owner may have taken what the keeper had hold of.
  if @held() is none { @lifted = none }
  if @night().is_over() { @stage = :guest_book }
  if events.is_empty() { return }

  // What stops the clock is told first, since there may not be room for it all.
  told = events.sorted_by(event => not needs_keeper(@night(), event))
  if needs_keeper(@night(), told[0]) { @is_paused = true }
  is_warning = events.any(event => event is :creaked(_, _) | :cracked(_) | :fire_went_out)
  @announce(news.line(@night(), told), is_warning)
}

fn App.announce(edit self, text: Str, is_warning: Bool) {
  @notice = Notice { text: "{clock(@night().time)}  {text}", is_warning }
}

// The clock stops for whatever the keeper can still do something about.
fn needs_keeper(night: Night, event: Event) -> Bool {
  match event {
    :arrived(_) | :creaked(_, _) | :gale_moved(_) => true
    :fire_went_out => night.room.stove.logs > 0
    :left(_) | :cracked(_) => false
  }
}
