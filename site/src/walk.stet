// The walk home, a beat at a time: who is still out, who has the lantern, and who goes in.
import ./singers { Caroler }

pub const verse_count = 8
pub const verse_beats = 32
pub const doorstep_beats = 16
pub const goodnight_beats = 4

// Every verse but the last ends at a doorstep. Once someone has gone in, the rest say goodnight.
pub type Stage = singing | doorstep | goodnight | finished

// `verse` counts from 0, and so does `beat`, which starts again at each stage. `indoors` is in the
// order that they went in, and `lantern` is a position in `outside`.
pub type Walk {
  pub readonly stage: Stage,
  pub readonly verse: Int,
  pub readonly beat: Int,
  pub readonly outside: List<Caroler>,
  pub readonly indoors: List<Caroler>,
  pub readonly lantern: Int,
}
  // Exactly one singer has left at each door so far.
  claim @indoors.size == if @stage == :goodnight { @verse + 1 } else { @verse }
  // Nobody is lost in the snow, or in two places.
  claim every who: Caroler {
    @outside.count(it => it == who) + @indoors.count(it => it == who) == 1
  }
  claim @outside.size + @indoors.size == 8
  // The lantern is always with someone who is still out.
  claim 0 <= @lantern < @outside.size
  // There's no door after the last verse, and the walk ends nowhere else.
  claim 0 <= @verse < verse_count
  claim if @stage is :doorstep | :goodnight { @verse < verse_count - 1 }
  claim if @stage == :finished { @outside.size == 1 }
  claim 0 <= @beat < beats_in(@stage)

pub table beats_in(stage: Stage) -> Int {
  :singing   => verse_beats
  :doorstep  => doorstep_beats
  :goodnight => goodnight_beats
  :finished  => 1
}

pub fn Walk.new() -> Walk {
  Walk {
    stage: :singing,
    verse: 0,
    beat: 0,
    outside: [:bram, :otto, :hugh, :tom, :maud, :edie, :nell, :pip],
    indoors: [],
    lantern: 0,
  }
}

pub fn Walk.holder(self) -> Caroler { @outside[@lantern] }

// At a doorstep, who will have the lantern on the last beat.
pub fn Walk.last_holder(self) -> Caroler {
  require @stage == :doorstep

  @outside[(@lantern + doorstep_beats - 1 - @beat) % @outside.size]
}

// At a doorstep, this sends the lantern holder indoors. Anywhere else it does nothing.
pub fn Walk.press(edit self) {
  claim if old @stage == :doorstep {
    @stage == :goodnight and @indoors == old @indoors + [old @holder()]
  } else {
    identical(self, old self)
  }

  // The others keep their order, and the lantern goes to the next of them.
  claim if old @stage == :doorstep {
    @outside == old @outside[..@lantern] + old @outside[@lantern + 1..]
      and @holder() == old @outside[(@lantern + 1) % @outside.size]
  }

  if @stage != :doorstep { return }
  @indoors.push(@outside.remove(@lantern))

  // The next in line has stepped into the gap, and takes the lantern.
  if @lantern == @outside.size { @lantern = 0 }
  @stage = :goodnight
  @beat = 0
}

// Moves on to the next beat.
pub fn Walk.advance(edit self) {
  spec is_out_of_time = old @stage == :doorstep and old @beat == doorstep_beats - 1

  // If nobody pressed, the last to hold the lantern goes in. No other beat sends anyone home.
  claim @indoors == if is_out_of_time { old @indoors + [old @holder()] } else { old @indoors }

  // On every other beat of the walk, the lantern passes to the next in line.
  claim if not is_out_of_time and old @stage != :finished {
    @outside == old @outside and @lantern == (old @lantern + 1) % @outside.size
  }

  // Whoever is said to have the lantern last is the one who goes in, if nobody presses.
  claim if old @stage == :doorstep {
    old @last_holder() == if is_out_of_time { old @holder() } else { @last_holder() }
  }

  // A stage runs for its full count of beats, and then gives way to another.
  claim if old @beat + 1 < beats_in(old @stage) {
    @stage == old @stage and @beat == old @beat + 1
  } else {
    @beat == 0 and (@stage != old @stage or @stage == :finished)
  }

  // No door is walked past, no verse goes unsung, and a walk that has ended stays so.
  claim if @verse != old @verse {
    old @stage == :goodnight and @stage == :singing and @verse == old @verse + 1
  }

  claim if old @stage == :finished { identical(self, old self) }

  is_last_beat = @beat == beats_in(@stage) - 1
  match @stage {
    :finished => return
    :doorstep if is_last_beat => return @press()
    :singing if is_last_beat => @stage = if @verse == verse_count - 1 {
      :finished
    } else {
      :doorstep
    }
    :goodnight if is_last_beat => {
      @stage = :singing
      @verse += 1
    }
    else => {}
  }

  @beat = if is_last_beat { 0 } else { @beat + 1 }
  @lantern = (@lantern + 1) % @outside.size
}
