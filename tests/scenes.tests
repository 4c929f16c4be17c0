// Lists the kinds of scene, and puts every one through both checkers.

import ./plain
import ./rules
import ./traffic { GenerationSize, Scene, Step }

type Checker = plain | rules

fn Checker.check(self, scene: Scene) {
  match self {
    :plain => _ = plain.compare(scene)
    :rules => rules.check_rules(scene)
  }
}

// A short scene is made from generated steps, so a failing one shrinks to a few deliveries.
data Script { steps: List<Step>, size: GenerationSize, seed: u64 }

type Short = steps | limit | restarts | skips

fn Short.scenes(self, script: Script) -> List<Scene> {
  Script { steps, size, seed } = script
  scene = traffic.scripted(steps, size, seed)
  match self {
    :steps => [scene]
    :limit => traffic.scripted_leaps.map(max_leap => scene.limited(max_leap))
    :restarts => [0.3, 1.0].map(chance => scene.interrupted(seed, chance))
    :skips => [0.2, 0.7].flat_map(chance => {
      marked = scene.marked(seed, chance)
      [marked, marked.limited(2).interrupted(~seed, 0.3)]
    })
  }
}

// A long scene is made from a seed. Each checker has its own length for it.
table Long | plain_length: Size | rules_length: Size {
  lifelike | 500                | 1000
  bursts   | 600                | 1000
  crowd    | 800                | 2000
  strays   | 500                | 1000
  restarts | 600                | 1000
  skips    | 600                | 1000
}

fn Long.scene(self, seed: u64, length: Size) -> Scene {
  match self {
    :lifelike => traffic.lifelike(seed, length)
    :bursts => traffic.bursty(seed, length)
    :crowd => traffic.crowded(seed, length)
    :strays => traffic.with_strays(seed, length)
    :restarts => traffic.with_restarts(seed, length)
    :skips => traffic.with_skips(seed, length)
  }
}

fn check_short(checker: Checker, kind: Short, script: Script) {
  for scene in kind.scenes(script) { checker.check(scene) }
}

fn check_long(checker: Checker, kind: Long, seed: u64) {
  length = match checker {
    :plain => kind.plain_length
    :rules => kind.rules_length
  }

  checker.check(kind.scene(seed, length))
}

test "every kind of short scene passes both checkers" (script: Script) {
  check_short(each(Checker.all), each(Short.all), script)
}

test "every kind of long scene passes both checkers" {
  check_long(each(Checker.all), each(Long.all), u64(each(0..40)))
}

// Those two tests take in any new kind by themselves. The ones below go deeper. Stet limits the
// work of each test, so a kind and a checker need one of their own to get many more scenes.

test "any steps, by the plain version" (script: Script) { check_short(:plain, :steps, script) }
test "any steps, by the rules" (script: Script) { check_short(:rules, :steps, script) }
test "a limit, by the plain version" (script: Script) { check_short(:plain, :limit, script) }
test "a limit, by the rules" (script: Script) { check_short(:rules, :limit, script) }
test "restarts, by the plain version" (script: Script) { check_short(:plain, :restarts, script) }
test "restarts, by the rules" (script: Script) { check_short(:rules, :restarts, script) }
test "skips, by the plain version" (script: Script) { check_short(:plain, :skips, script) }
test "skips, by the rules" (script: Script) { check_short(:rules, :skips, script) }

test "lifelike traffic, by the plain version" (seed: u64) { check_long(:plain, :lifelike, seed) }
test "lifelike traffic, by the rules" (seed: u64) { check_long(:rules, :lifelike, seed) }
test "long bursts, by the plain version" (seed: u64) { check_long(:plain, :bursts, seed) }
test "long bursts, by the rules" (seed: u64) { check_long(:rules, :bursts, seed) }
test "a crowd of senders, by the plain version" (seed: u64) { check_long(:plain, :crowd, seed) }
test "a crowd of senders, by the rules" (seed: u64) { check_long(:rules, :crowd, seed) }
test "strays in traffic, by the plain version" (seed: u64) { check_long(:plain, :strays, seed) }
test "strays in traffic, by the rules" (seed: u64) { check_long(:rules, :strays, seed) }
test "restarts in traffic, by the plain version" (seed: u64) { check_long(:plain, :restarts, seed) }
test "restarts in traffic, by the rules" (seed: u64) { check_long(:rules, :restarts, seed) }
test "skips in traffic, by the plain version" (seed: u64) { check_long(:plain, :skips, seed) }
test "skips in traffic, by the rules" (seed: u64) { check_long(:rules, :skips, seed) }
