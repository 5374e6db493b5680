// Works out how much aging a strip has had, from its moves and the ovens' logs.
import ./arrhenius
import ./lab_time { Seconds, Time }
import ./names { Name }
import ./oven_log { Celsius, OvenLog }
import ./strips { Move, Strip }
import ./study { Study }

// A reading holds until the next one, if that comes this soon. After a longer silence the logger
// has probably lost power along with the oven, so none of that time is credited.
pub const max_gap_seconds = 2 * 3600

// An amount of aging, as the hours that it takes at the strip's own aging temperature.
pub type Hours = F64 where it >= 0.0

pub data Exposure {
  hours: Hours,
  // Time in an oven, whether or not that was logged or hot.
  oven_seconds: Int,
  // The part of that which fell in gaps in a log.
  gap_seconds: Int,
  // The part of it that came after a log's last reading, and may be credited by the next log.
  pending_seconds: Int,
  peak_c: Celsius?,
}

// Time at one temperature, in the oven that the strip's move with this index put it in.
data Spell { move: Size, start: Seconds, end: Seconds, celsius: Celsius }

spec fn is_in_an_oven(moves: [Move], spell: Spell, now: Time) -> Bool {
  spell.move < moves.size
    and moves[spell.move].oven is not none
    and moves[spell.move].time.seconds <= spell.start < spell.end
    and spell.end
      <= if spell.move + 1 < moves.size { moves[spell.move + 1].time.seconds } else { now.seconds }
}

spec fn never_overlap(spells: [Spell]) -> Bool {
  every i in 1..spells.size { spells[i - 1].end <= spells[i].start }
}

// When the strip left the place that this move put it in, or now if it's still there.
fn end_of_stay(strip: Strip, move: Size, now: Time) -> Seconds {
  if move + 1 < strip.moves.size { strip.moves[move + 1].time.seconds } else { now.seconds }
}

fn spells_of_stay(log: OvenLog, move: Size, start: Seconds, end: Seconds) -> List<Spell> {
  claim every spell in result {
    spell.move == move and start <= spell.start < spell.end <= end
  }

  claim never_overlap(result)

  var spells = List<Spell>()
  readings = log.readings
  first = max(readings.partition_point(reading => reading.time.seconds <= start), 1)
  for i in first..readings.size {
    (earlier, later) = (readings[i - 1].time.seconds, readings[i].time.seconds)
    if earlier >= end { break }
    spell = Spell {
      move,
      start: max(earlier, start),
      end: min(later, end),
      celsius: readings[i - 1].celsius,
    }

    if later - earlier <= max_gap_seconds and spell.start < spell.end { spells.push(spell) }
  }

  spells
}

// All the time that the strip is credited with.
fn credited_spells(strip: Strip, logs: Map<Name, OvenLog>, now: Time) -> List<Spell> {
  // A strip earns exposure only for time that it spent in an oven, and only once.
  claim every spell in result { is_in_an_oven(strip.moves, spell, now) }
  claim never_overlap(result)

  var spells = List<Spell>()
  for at, move in strip.moves {
    invariant at == strip.moves.size
      or every spell in spells { spell.end <= strip.moves[at].time.seconds }

    if move.oven is some(oven) and logs.get(oven) is some(log) {
      spells.append(spells_of_stay(log, at, move.time.seconds, end_of_stay(strip, at, now)))
    }
  }

  spells
}

// `now` mustn't be earlier than the strip's moves.
pub fn exposure(study: Study, strip: Strip, now: Time) -> Exposure {
  var oven_seconds = 0, pending_seconds = 0
  for at, move in strip.moves {
    oven = move.oven else continue
    end = end_of_stay(strip, at, now)
    logged_until = study.last_reading(oven)?.time.seconds else 0
    oven_seconds += end - move.time.seconds
    pending_seconds += max(end - max(logged_until, move.time.seconds), 0)
  }

  spells = credited_spells(strip, study.logs, now)
  kj = study.materials[strip.purpose.material].activation_kj
  aging_c = F64(strip.purpose.aging_c)
  aged_seconds =
    spells.sum(spell => F64(spell.end - spell.start) * arrhenius.speed(kj, spell.celsius, aging_c))
  Exposure {
    hours: aged_seconds / 3600.0,
    oven_seconds,
    gap_seconds: oven_seconds - pending_seconds - spells.sum(spell => spell.end - spell.start),
    pending_seconds,
    peak_c: spells.max_by(spell => spell.celsius)?.celsius,
  }
}
