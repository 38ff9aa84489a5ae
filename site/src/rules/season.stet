// One season's feeding, a beat at a time. In a beat, each animal takes a step or a mouthful.
import ./animal { Animal, has_picked_best }
import ./body { Body }
import ./browsing { Browsing }
import ./herd { Wave }
import ./valley { Valley }

// An animal that found no stand looks again after this many beats, as others may have moved away.
const patience = 8

pub type Season {
  pub readonly browsing: Browsing,
  pub readonly animals: List<Animal> = [],
  // Each animal's wave, and the latest one to have set out.
  pub readonly waves: List<Wave>,
  pub readonly wave: Wave,
  pub readonly beat: Int = 0,
  pub readonly is_over: Bool = false,
}
  claim @animals.size == @browsing.bodies.size and @waves.size == @animals.size
  claim every who in 0..@animals.size {
    @animals[who].is_on_course(@browsing.valley, @browsing.bodies[who], @browsing.eaten[who])
  }
  // An animal waits just until its wave sets out, and takes no step and no mouthful before then.
  claim every who in 0..@animals.size {
    (@animals[who].activity is :waiting) == (@waves[who] > @wave)
  }
  claim every who in 0..@animals.size {
    if @waves[who] > @wave { @animals[who].steps == 0 and @browsing.eaten[who] == 0 }
  }
  // A season doesn't end while a hungry animal could still walk to any food.
  claim if @is_over {
    every who in 0..@animals.size { is_done(@browsing, who, @animals[who]) }
  }
  // From its first beat to its last, a season keeps one account of food.
  claim every method { @browsing.follows(old @browsing) }

spec fn is_done(browsing: Browsing, who: Int, animal: Animal) -> Bool {
  require 0 <= who < browsing.bodies.size

  animal.activity is :full or (animal.activity is :stuck and has_picked_best(browsing, who, animal))
}

spec fn Season.has_counted(self, earlier: Season, who: Int) -> Bool {
  require 0 <= who < @animals.size and @animals.size == earlier.animals.size

  (from, to) = (earlier.browsing.bodies[who].at, @browsing.bodies[who].at)
  @animals[who].has_counted(earlier.animals[who], earlier.browsing.valley, from, to)
}

pub fn Season.new(valley: Valley, herd: [Body], waves: [Wave]) -> Season {
  require waves.size == herd.size
  claim result.browsing.valley == valley and result.browsing.bodies == herd
  claim every mouthfuls in result.browsing.eaten { mouthfuls == 0 }
  claim every animal in result.animals {
    animal.steps == 0 and animal.activity is :waiting | :choosing
  }

  claim result.waves == waves and (herd.is_empty() or result.wave == waves.min())

  wave = waves.min() else 1
  var browsing = Browsing(valley), animals = List<Animal>()
  for who, body in herd {
    if not browsing.admit(body) { panic("an animal has no room to start") }
    animals.push(Animal { activity: if waves[who] > wave { :waiting } else { :choosing } })
  }

  Season { browsing, animals, waves, wave }
}

pub fn Season.advance(edit self) {
  claim every who in 0..@animals.size { @has_counted(old self, who) }
  claim @waves == old @waves

  // Only an animal that already has a pick takes a step.
  claim every who in 0..@animals.size {
    (old @animals)[who].activity is :walking(_)
      or @browsing.bodies[who] == (old @browsing).bodies[who]
  }

  // An animal that's waiting stays at its starting place.
  claim every who in 0..@animals.size {
    if @waves[who] > old @wave { @browsing.bodies[who] == (old @browsing).bodies[who] }
  }

  // Waves go in order. None sets out while a hungry animal that's out could still walk to food.
  claim if @wave != old @wave {
    @wave == (old self).next_wave() and every who in 0..@animals.size {
      if @waves[who] < @wave { is_done(@browsing, who, @animals[who]) }
    }
  }

  if @is_over { return }
  is_second_look = @beat % patience == 0
  was_at_rest = @is_at_rest()
  for who in 0..@animals.size {
    invariant every i in 0..who { @has_counted(old self, i) }
    invariant every i in who..@animals.size {
      @animals[i] == (old @animals)[i] and @browsing.bodies[i] == (old @browsing).bodies[i]
    }

    invariant if is_second_look and was_at_rest {
      @browsing.valley == old @browsing.valley
        and @browsing.bodies == old @browsing.bodies
        and (every i in who..@animals.size { @animals[i].activity is :waiting | :stuck | :full })
        and every i in 0..who {
          @animals[i].activity is :waiting | :full or has_picked_best(@browsing, i, @animals[i])
        }
    }

    if is_second_look and @animals[who].activity is :stuck { @animals[who].activity = :choosing }
    @act(who)
  }

  if is_second_look and was_at_rest and @is_at_rest() {
    if @next_wave() is some(wave) { @send(wave) } else { @is_over = true }
  }

  @beat += 1
}

pub fn Season.finish(edit self) {
  while not @is_over { @advance() }
}

// The lowest wave that has anyone waiting in it.
pub fn Season.next_wave(self) -> Wave? {
  claim if result is some(next) {
    next > @wave and @waves.has(next) and every wave in @waves { not @wave < wave < next }
  } else {
    every wave in @waves { wave <= @wave }
  }

  @waves.filter(wave => wave > @wave).min()
}

fn Season.send(edit self, wave: Wave) {
  proved require @next_wave() == wave

  @wave = wave
  for who in 0..@animals.size {
    invariant every i in 0..@animals.size {
      if i < who and @waves[i] == wave {
        @animals[i] == Animal { ..(old @animals)[i], activity: :choosing }
      } else {
        @animals[i] == (old @animals)[i]
      }
    }

    if @waves[who] == wave { @animals[who].activity = :choosing }
  }
}

fn Season.is_at_rest(self) -> Bool {
  @animals.all(animal => animal.activity is :waiting | :stuck | :full)
}

fn Season.act(edit self, who: Int) {
  @animals[who].act(edit @browsing, who)

  // The others' ways take as many steps as they did.
  prove every other in 0..@animals.size {
    @animals[other].is_on_course(@browsing.valley, @browsing.bodies[other], @browsing.eaten[other])
  }
}
