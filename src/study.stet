// All that the lab has recorded. Whatever is printed is worked out afresh from this.
import json { Json }
import ./lab_time { Time }
import ./materials { Material }
import ./names { Name }
import ./oven_log { OvenLog, Reading }
import ./refusal { Refusal }
import ./strips { Move, Purpose, Strip, Test, leaves_only_ovens }

pub type Study {
  pub readonly materials: Map<Name, Material>,
  pub readonly strips: Map<Name, Strip>,
  pub readonly logs: Map<Name, OvenLog>,
}
  claim every _, strip in @strips { @materials.has(strip.purpose.material) }
  // No result is lost or replaced, unless the lab withdraws it.
  claim every method except [withdraw_test] {
    every name, was in old @strips {
      if was.test is not none { @strips.get(name) is some(now) and now.test == was.test }
    }
  }
  // A strip with any moves on record stays in the study, and so does its reservation.
  claim every method {
    every name, was in old @strips {
      if not was.moves.is_empty() {
        @strips.get(name) is some(now) and now.purpose == was.purpose
      }
    }
  }
  // No change, to a strip old or new, has it leave an oven that it wasn't in.
  claim every method {
    every name, strip in @strips {
      leaves_only_ovens(strip.moves)
        or ((old @strips).get(name) is some(was) and not leaves_only_ovens(was.moves))
    }
  }

pub Study is Json { is_saved = true }

pub fn Study.new() -> Study { Study { materials: Map(), strips: Map(), logs: Map() } }

pub fn Study.last_reading(self, oven: Str) -> Reading? { try (try @logs.get(oven)).readings.last() }

// The time of the latest move, test or reading.
pub fn Study.latest_time(self) -> Time? {
  moves = @strips.filter_map((_, strip) => strip.moves.last()?.time)
  tests = @strips.filter_map((_, strip) => strip.test?.time)
  readings = @logs.filter_map((_, log) => log.readings.last()?.time)
  (moves + tests + readings).max()
}

// A material's values are the lab's choices and not observations, so a later row replaces them.
// Like the other methods that add one thing, this returns false if the study already had it.
pub fn Study.set_material(edit self, name: Name, material: Material) -> Bool {
  if @materials.get(name) == material { return false }
  @materials[name] = material
  true
}

pub fn Study.add_strip(edit self, name: Name, purpose: Purpose) -> Bool {
  if @strips.get(name) is some(known) {
    if known.purpose != purpose { fail Refusal.strip_differs }
    return false
  }

  if not @materials.has(purpose.material) { fail Refusal.unknown_material }
  @strips[name] = Strip.new(purpose)
  true
}

// Returns how many were new. Here and in `withdraw_moves`, the order is the one that Strip asks
// for.
pub fn Study.add_moves(edit self, name: Name, moves: [Move]) -> Int {
  edit strip = @strips.get(name) else fail Refusal.unknown_strip
  strip.add_moves(moves)
}

pub fn Study.add_test(edit self, name: Name, test: Test) -> Bool {
  edit strip = @strips.get(name) else fail Refusal.unknown_strip
  strip.add_test(test)
}

// Returns how many were new.
pub fn Study.add_readings(edit self, oven: Name, readings: [Reading]) -> Int {
  @logs.get_or_insert(oven, OvenLog.new()).add(readings)
}

pub fn Study.withdraw_material(edit self, name: Name, material: Material) {
  if @materials.get(name) != material { fail Refusal.not_in_study }
  if @strips.any((_, strip) => strip.purpose.material == name) { fail Refusal.has_strips }
  @materials.retain((other, _) => other != name)
}

pub fn Study.withdraw_strip(edit self, name: Name, purpose: Purpose) {
  strip = @strips.get(name) else fail Refusal.unknown_strip
  if strip.purpose != purpose { fail Refusal.not_in_study }
  if not strip.moves.is_empty() { fail Refusal.has_moves }
  @strips.retain((other, _) => other != name)
}

pub fn Study.withdraw_moves(edit self, name: Name, moves: [Move]) {
  edit strip = @strips.get(name) else fail Refusal.unknown_strip
  strip.withdraw_moves(moves)
}

pub fn Study.withdraw_test(edit self, name: Name, test: Test) {
  // No result is lost or replaced but the very one that's named.
  claim every other, was in old @strips {
    if was.test is not none and (other != name or was.test != test) {
      @strips.get(other) is some(now) and now.test == was.test
    }
  }

  edit strip = @strips.get(name) else fail Refusal.unknown_strip
  strip.withdraw_test(test)
}

pub fn Study.has_reading(self, oven: Name, reading: Reading) -> Bool {
  @logs.get(oven) is some(log) and log.has(reading)
}

// Drops the oven's readings at these times, and returns how many there were.
pub fn Study.withdraw_readings(edit self, oven: Name, times: Set<Time>) -> Int {
  edit log = @logs.get(oven) else return 0
  log.withdraw(times)
}
