// Works out how much aging a strip has had, from its moves and the ovens' logs.
import ./arrhenius
import ./lab_time { Seconds, Time }
import ./names { Name }
import ./oven_log { Celsius, OvenLog }
import ./strips { Move, Strip }
import ./study { Study }

// A reading holds until the next one, if that comes this soon. After a longer silence the logger
// has probably lost power along with the oven, so none of that time is credited.
const max_gap_seconds = 2 * 3600

// A result waits for the logs if more than this of its strip's time lies past their ends. Up to
// then, it may only be that a logger's next reading wasn't due yet.
const max_pending_seconds = 2 * 3600

// Exposures that are this close can't be told apart.
pub const tie_hours = 0.01

// An amount of aging, as the hours that it takes at the strip's own aging temperature.
pub type Hours = F64 where it >= 0.0

pub data Exposure {
  hours: Hours,
  // Time in an oven, whether or not that was logged or hot.
  oven_seconds: Int,
  // The part of that which fell in gaps in a log.
  gap_seconds: Int,
  // The part of it that came after a log's last reading, and may be credited by the next log.
  pending_seconds: Int,
  // What that part will earn if each oven has stayed as it last read. It isn't in `hours`.
  pending_hours: Hours,
  // The ovens that the strip has left, and whose logs have to catch up before a result can count.
  awaited_logs: List<Name> = [],
  peak_c: Celsius?,
}

pub fn Exposure.is_awaiting_log(self) -> Bool { not @awaited_logs.is_empty() }

// Even a cold oven earns a little, but not enough to tell a strip from an unaged one.
pub fn Exposure.is_aged(self) -> Bool { @hours > tie_hours }

// The other reading of the gaps: that only the logger stopped, and the oven stayed at the strip's
// aging temperature.
pub fn Exposure.if_gaps_were_hot(self) -> Exposure {
  Exposure { ..self, hours: @hours + F64(@gap_seconds) / 3600.0, gap_seconds: 0 }
}

// Time at one temperature, in the oven that the strip's move with this index put it in.
data Spell { move: Size, start: Seconds, end: Seconds, celsius: Celsius }

spec fn stay_end(moves: [Move], at: Int, now: Time) -> Int {
  if moves.get(at + 1) is some(next) { next.time.seconds } else { now.seconds }
}

spec fn is_in_an_oven(moves: [Move], spell: Spell, now: Time) -> Bool {
  spell.move < moves.size
    and moves[spell.move].oven is not none
    and moves[spell.move].time.seconds <= spell.start < spell.end
    and spell.end <= stay_end(moves, spell.move, now)
}

// The reading before this one holds until it, since the log has no gap there.
spec fn is_unbroken(log: OvenLog, next: Int) -> Bool {
  1 <= next < log.readings.size
    and log.readings[next].time.seconds - log.readings[next - 1].time.seconds <= 2 * 3600
}

// The log covers the whole spell, and gives its temperature.
spec fn is_logged(log: OvenLog, spell: Spell) -> Bool {
  any next in 1..log.readings.size {
    is_unbroken(log, next)
      and log.readings[next - 1].time.seconds <= spell.start
      and spell.end <= log.readings[next].time.seconds
      and spell.celsius == log.readings[next - 1].celsius
  }
}

// Some spell has all that the log covers of this stay, between these two readings.
spec fn is_credited(spells: [Spell], log: OvenLog, next: Int, start: Int, end: Int) -> Bool {
  if not is_unbroken(log, next) { return true }
  from = max(start, log.readings[next - 1].time.seconds)
  until = min(end, log.readings[next].time.seconds)
  from >= until or any spell in spells { spell.start == from and spell.end == until }
}

// No time that the log covers between `start` and `end` is left out of the spells.
spec fn misses_nothing(spells: [Spell], log: OvenLog, start: Int, end: Int) -> Bool {
  every next in 1..log.readings.size { is_credited(spells, log, next, start, end) }
}

spec fn never_overlap(spells: [Spell]) -> Bool {
  every i in 1..spells.size { spells[i - 1].end <= spells[i].start }
}

spec fn is_at_its_oven_temperature(moves: [Move], logs: Map<Name, OvenLog>, spell: Spell) -> Bool {
  moves.get(spell.move) is some(move)
    and move.oven is some(oven)
    and logs.get(oven) is some(log)
    and is_logged(log, spell)
}

spec fn stay_is_credited(
  spells: [Spell],
  moves: [Move],
  at: Int,
  logs: Map<Name, OvenLog>,
  now: Time,
) -> Bool {
  if moves.get(at) is some(move) and move.oven is some(oven) and logs.get(oven) is some(log) {
    misses_nothing(spells, log, move.time.seconds, stay_end(moves, at, now))
  }
}

// How much of the stay that this move began lies past the last reading in its oven's log.
spec fn past_the_log(moves: [Move], at: Int, logs: Map<Name, OvenLog>, now: Time) -> Int {
  move = moves.get(at) else return 0
  oven = move.oven else return 0
  last = if logs.get(oven) is some(log) and log.readings.last() is some(reading) {
    reading.time.seconds
  } else {
    0
  }

  max(stay_end(moves, at, now) - max(move.time.seconds, last), 0)
}

// When the strip left the place that this move put it in, or now if it's still there.
fn end_of_stay(strip: Strip, move: Size, now: Time) -> Seconds {
  if move + 1 < strip.moves.size { strip.moves[move + 1].time.seconds } else { now.seconds }
}

fn spells_of_stay(log: OvenLog, move: Size, start: Seconds, end: Seconds) -> List<Spell> {
  claim every spell in result {
    spell.move == move and start <= spell.start < spell.end <= end
  }

  claim never_overlap(result)
  claim every spell in result { is_logged(log, spell) }
  claim misses_nothing(result, log, start, end)

  var spells = List<Spell>()
  readings = log.readings
  first = max(readings.partition_point(reading => reading.time.seconds <= start), 1)
  for i in first..readings.size {
    invariant every spell in spells { is_logged(log, spell) }
    invariant every next in 1..i { is_credited(spells, log, next, start, end) }

    (earlier, later) = (readings[i - 1].time.seconds, readings[i].time.seconds)
    if earlier >= end { break }
    spell = Spell {
      move,
      start: max(earlier, start),
      end: min(later, end),
      celsius: readings[i - 1].celsius,
    }

    if later - earlier <= max_gap_seconds and spell.start < spell.end { spells.push(spell) }
  }

  spells
}

// All the time that the strip is credited with.
fn credited_spells(strip: Strip, logs: Map<Name, OvenLog>, now: Time) -> List<Spell> {
  // A strip earns exposure only for time that it spent in an oven, and only once.
  claim every spell in result { is_in_an_oven(strip.moves, spell, now) }
  claim never_overlap(result)

  // It earns that at the temperatures in the log of the oven that it was in,
  claim every spell in result { is_at_its_oven_temperature(strip.moves, logs, spell) }

  // and for all of the time that those logs cover.
  claim every at in 0..strip.moves.size { stay_is_credited(result, strip.moves, at, logs, now) }

  var spells = List<Spell>()
  for at, move in strip.moves {
    invariant at == strip.moves.size
      or every spell in spells { spell.end <= strip.moves[at].time.seconds }

    if move.oven is some(oven) and logs.get(oven) is some(log) {
      spells.append(spells_of_stay(log, at, move.time.seconds, end_of_stay(strip, at, now)))
    }
  }

  spells
}

// `now` mustn't be earlier than the strip's moves.
pub fn exposure(study: Study, strip: Strip, now: Time) -> Exposure {
  // The hours come from the credited spells alone, each weighted for the strip's own material and
  // aging temperature.
  claim result.hours
    == credited_spells(strip, study.logs, now).sum(spell => {
      F64(spell.end - spell.start) * arrhenius.speed(
        study.materials[strip.purpose.material].activation_kj,
        spell.celsius,
        F64(strip.purpose.aging_c),
      )
    }) / 3600.0

  claim result.pending_seconds
    == range_list(0, strip.moves.size).sum(at => past_the_log(strip.moves, at, study.logs, now))

  // Once the strip is out, its result waits just when over two hours are still to be logged.
  claim if strip.oven() is none {
    result.is_awaiting_log() == (result.pending_seconds > 2 * 3600)
  }

  // A strip that has never been in an oven has earned nothing.
  claim if strip.moves.all(move => move.oven is none) { result.hours == 0.0 }

  kj = study.materials[strip.purpose.material].activation_kj
  aging_c = F64(strip.purpose.aging_c)
  var oven_seconds = 0, pending_seconds = 0, pending_hours = 0.0
  var short_logs = List<Name>(), is_awaiting_log = false
  for at, move in strip.moves {
    invariant pending_seconds
      == range_list(0, at).sum(done => past_the_log(strip.moves, done, study.logs, now))

    oven = move.oven else continue
    end = end_of_stay(strip, at, now)
    last = study.last_reading(oven)
    pending = max(end - max(last?.time.seconds else 0, move.time.seconds), 0)
    oven_seconds += end - move.time.seconds
    pending_seconds += pending
    pending_hours += F64(pending) / 3600.0
      * arrhenius.speed(kj, last?.celsius else aging_c, aging_c)

    // No log can be expected to reach the end of a stay that's still going on.
    has_left = at + 1 < strip.moves.size
    if has_left and pending > 0 {
      short_logs.push_unique(oven)
      is_awaiting_log = pending_seconds > max_pending_seconds
    }
  }

  spells = credited_spells(strip, study.logs, now)
  aged_seconds =
    spells.sum(spell => F64(spell.end - spell.start) * arrhenius.speed(kj, spell.celsius, aging_c))
  Exposure {
    hours: aged_seconds / 3600.0,
    oven_seconds,
    gap_seconds: oven_seconds - pending_seconds - spells.sum(spell => spell.end - spell.start),
    pending_seconds,
    pending_hours,
    awaited_logs: if is_awaiting_log { short_logs } else { [] },
    peak_c: spells.max_by(spell => spell.celsius)?.celsius,
  }
}
