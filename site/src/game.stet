// One game: the gong, the flea and the prizes, moved on a tick at a time.
import json { Json }
import ./flea { Controls, Flea, tick, ticks_per_second }
import ./gong { Gong }
import ./patterns { Pattern }
import ./prizes { Prize, PrizeState }
import ./shows { Show }
import ./spot { Spot }

// Where the flea came down, and the gong just before and just after.
pub data Landing { spot: Spot, before: Gong, after: Gong, was_dive: Bool }

pub fn Landing.change(self, pattern: Pattern) -> Int {
  @after.level(pattern) - @before.level(pattern)
}

// How things stood at one moment of a game.
data Snapshot { gong: Gong, flea: Flea, prize_states: [PrizeState; 7] }

// Other files can't write these fields, so only `step` and `take_back` can change a game.
pub type Game {
  pub readonly show: Show,
  pub readonly gong: Gong = Gong {},
  pub readonly flea: Flea = Flea {},
  pub readonly last_landing: Landing? = none,
  pub readonly landings: Int = 0,
  ticks: Int = 0,
  prize_states: [PrizeState; 7] = [PrizeState.in_glass(0); 7],
  before_dive: Snapshot? = none,
}
  // No method, even one that's added later, changes the show.
  claim every method { identical(@show, old @show) }

  // Nor does any take a prize back, or give one that she isn't touching where it hangs in this
  // show.
  claim every method {
    every prize: Prize {
      if old @has(prize) {
        @has(prize)
      } else if @has(prize) {
        @show.globe(prize).is_touched_by(@flea)
      }
    }
  }

  // Nor does any feed a pattern while she's over one of its lines. Taking back isn't a landing, and
  // only returns the strengths that the gong had.
  claim every method except [take_back] {
    every pattern: Pattern {
      if pattern.is_motionless_at(@flea.spot) {
        @gong.strength(pattern) <= old @gong.strength(pattern)
      }
    }
  }

  // Nor does any lower the clock.
  claim every method { @ticks >= old @ticks }

  // No prize was further on before the last dive than it is now, so going back can't free one.
  claim if @before_dive is some(earlier) {
    every prize: Prize {
      match earlier.prize_states[Int(prize)] {
        :in_glass(_) => true
        :bare => @prize_states[Int(prize)] is not :in_glass(_)
        :collected => @prize_states[Int(prize)] is :collected
      }
    }
  }

// She's over the gong, and would be after taking back.
spec fn Game.keeps_her_over_gong(self) -> Bool {
  @flea.is_over_gong() and if @before_dive is some(earlier) { earlier.flea.is_over_gong() }
}

spec fn Game.has_landed_dive_since(self, earlier: Game) -> Bool {
  @landings > earlier.landings and @last_landing is some(landing) and landing.was_dive
}

pub fn Game.new(show: Show) -> Game {
  claim identical(result.show, show)
  claim every prize: Prize { result.state_of(prize) == :in_glass(0) }
  claim result.keeps_her_over_gong() and not result.can_take_back()

  Game { show }
}

// The part of a game that outlasts a reload. The gong begins again from silence.
pub data Progress { collected: List<Prize> = [], seconds: u32 = 0 }
pub Progress is Json

pub fn Game.progress(self) -> Progress {
  claim every prize: Prize { result.collected.has(prize) == @has(prize) }

  Progress {
    collected: Prize.all.filter(prize => @has(prize)),
    seconds: u32.of(@seconds()) else u32.max_value(),
  }
}

pub fn Game.resume(show: Show, progress: Progress) -> Game {
  claim identical(result.show, show)
  claim every prize: Prize {
    result.state_of(prize) == if progress.collected.has(prize) { :collected } else { :in_glass(0) }
  }

  claim result.keeps_her_over_gong() and not result.can_take_back()

  var game = Game { show, ticks: Int(progress.seconds) * ticks_per_second }
  for prize in Prize.all {
    if progress.collected.has(prize) { game.prize_states[Int(prize)] = :collected }
  }

  game
}

pub fn Game.state_of(self, prize: Prize) -> PrizeState { @prize_states[Int(prize)] }

pub fn Game.has(self, prize: Prize) -> Bool {
  claim result == (@prize_states[Int(prize)] is :collected)

  @state_of(prize) == :collected
}

pub fn Game.prize_count(self) -> Int { Prize.all.count(prize => @has(prize)) }

pub fn Game.is_won(self) -> Bool {
  claim result == (every state in @prize_states { state is :collected })

  Prize.all.all(prize => @has(prize))
}

// The clock stops with the last prize, though she can go on bouncing.
pub fn Game.seconds(self) -> Int { @ticks / ticks_per_second }

// Moves the game on by one tick. Each claim here is a rule of its own, beyond those that `Game`
// makes of every method.
pub fn Game.step(edit self, controls: Controls) {
  // Glass breaks on the 90th tick in a row of its mixture, which is 0.75 seconds, and at no other
  // time. A tick never mends it.
  claim every prize: Prize {
    match old @state_of(prize) {
      :in_glass(_) if not @show.globe(prize).rings_with(@gong) => @state_of(prize) == :in_glass(0)
      :in_glass(rung) if rung < 89 => @state_of(prize) is :in_glass(now) and now == rung + 1
      :in_glass(_) => @state_of(prize) == :bare
      else => @state_of(prize) is not :in_glass(_)
    }
  }

  // A prize is collected exactly when it's out of its glass and the flea touches it.
  claim every prize: Prize {
    if not old @has(prize) {
      @has(prize) == (old @state_of(prize) == :bare and @show.globe(prize).is_touched_by(@flea))
    }
  }

  // The clock runs until the last prize, and then stops.
  claim @ticks == old @ticks + if old @is_won() { 0 } else { 1 }

  // Only a landing makes a pattern stronger.
  claim if @landings == old @landings {
    every pattern: Pattern { @gong.strength(pattern) <= old @gong.strength(pattern) }
  }

  // She can't leave the gong, and nor can the flea that taking back would restore.
  claim if old @flea.is_over_gong() and controls.steering.is_in_range() { @flea.is_over_gong() }
  claim if old @keeps_her_over_gong() and controls.steering.is_in_range() { @keeps_her_over_gong() }

  // The gong and the flea move on by the controls and nothing else in the game, such as its clock
  // or a dive that could be taken back. So the same dive from the same moment lands the same way.
  claim identical((@flea, @gong), moved(old @flea, old @gong, controls))

  // The moment before a dive is kept until the next one begins, even if it lands in its first tick.
  claim if not old @flea.is_diving() and (@flea.is_diving() or @has_landed_dive_since(old self)) {
    identical(@before_dive, some(Snapshot {
      gong: old @gong,
      flea: old @flea,
      prize_states: old @prize_states,
    }))
  } else {
    identical(@before_dive, old @before_dive)
  }

  if @flea.begins_dive(controls) {
    @before_dive = Snapshot { gong: @gong, flea: @flea, prize_states: @prize_states }
  }

  if not @is_won() { @ticks += 1 }
  if move(edit @flea, edit @gong, controls) is some(landing) {
    @last_landing = landing
    @landings += 1
  }

  for prize in Prize.all {
    @prize_states[Int(prize)] = @state_of(prize).next(@show.globe(prize), @gong, @flea)
  }
}

pub fn Game.can_take_back(self) -> Bool { @before_dive is not none }

// Returns play to the moment just before the last dive began. The clock isn't wound back, and a
// prize that she has collected since is hers to keep.
pub fn Game.take_back(edit self) {
  // It gives exactly the gong, the flea and the glass of that moment, or else does nothing.
  claim match old @before_dive {
    some(kept) => identical(@gong, kept.gong)
      and identical(@flea, kept.flea)
      and every prize: Prize {
        if not old @has(prize) { @state_of(prize) == kept.prize_states[Int(prize)] }
      }
    none => identical(self, old self)
  }

  // It works only once, and the clock stays as it is.
  claim not @can_take_back() and @ticks == old @ticks

  // It can't cost a prize, win one or break any glass.
  claim every prize: Prize {
    @has(prize) == old @has(prize)
      and if old @state_of(prize) is :in_glass(_) { @state_of(prize) is :in_glass(_) }
  }

  claim if old @keeps_her_over_gong() { @keeps_her_over_gong() }

  earlier = @before_dive.take() else return
  @gong = earlier.gong
  @flea = earlier.flea
  @last_landing = none
  for prize in Prize.all {
    if not @has(prize) { @prize_states[Int(prize)] = earlier.prize_states[Int(prize)] }
  }
}

// The landing that she would make if she dived now. It's found by playing that dive on a copy.
pub fn Game.forecast(self) -> Landing {
  var diver = copy @flea, metal = copy @gong
  if not diver.is_diving() { diver.motion = :flying }
  loop {
    if move(edit diver, edit metal, Controls { holds_dive: true }) is some(landing) {
      return landing
    }
  }
}

spec fn moved(flea: Flea, gong: Gong, controls: Controls) -> (Flea, Gong) {
  var next_flea = copy flea, next_gong = copy gong
  _ = move(edit next_flea, edit next_gong, controls)
  (next_flea, next_gong)
}

fn move(edit flea: Flea, edit gong: Gong, controls: Controls) -> Landing? {
  gong.ring(tick)
  flea.fly(controls)
  if not flea.has_reached(gong) { return none }

  (before, was_dive) = (gong, flea.is_diving())
  flea.bounce(edit gong)
  Landing { spot: flea.spot, before, after: gong, was_dive }
}
