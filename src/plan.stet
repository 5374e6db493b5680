// Decides which strips to pull next, and when.
import ./aim { Aim, Reason, aim }
import ./arrhenius { speed }
import ./exposure { exposure, tie_hours }
import ./lab_time { Seconds, Time }
import ./materials { SetSize }
import ./names { Name }
import ./series { Series, is_complete, is_for, is_pinned_down, is_real, series_of }
import ./sets { ResultSet, is_enough, reaches, set_ratio, sets_in }
import ./strips { Strip }
import ./study { Study }

// An oven that's further than this from a strip's aging temperature isn't aging it as planned.
pub const tolerance_c = 5.0

pub type Goal = exposure(hours: F64, reason: Reason) | final_test

// `load` is to put a strip from the shelf in an oven, and `test` is for one that's already out.
pub type Action = load | pull | test

pub data Step { strip: Name, action: Action, time: Time, goal: Goal }

// Why a series has no next step.
pub type Idle = finished | awaiting_log | no_strips | too_old | too_few(lacking: Int) | too_far

pub fn Idle.text(self) -> Text {
  match self {
    :finished => "no more strips are needed"
    :awaiting_log => "a result is waiting for an oven's log"
    :no_strips => "there are no strips left to spend"
    :too_old => "the strips that are left have aged too much to help, so add a fresh one"
    :too_few(lacking) => "too few strips will serve, so add {lacking} more"
    :too_far => "it's too cool to fail in any time that can be planned for"
  }
}

// The steps are for one set, in the order that the study lists its strips.
type Advice = steps(List<Step>) | idle(Idle)

// The step's strip hasn't been tested, and if it's reserved, the step waits for the final test.
spec fn is_allowed(study: Study, step: Step) -> Bool {
  study.strips.get(step.strip) is some(strip)
    and strip.test is none
    and if strip.purpose.final_test is some(day) {
      step.time.date() >= day and step.goal is :final_test
    }
}

spec fn is_completing(step: Step) -> Bool { step.goal is :exposure(_, :completing) }

spec fn are_distinct(strips: [Candidate]) -> Bool { strips.all_distinct(strip => strip.name) }

pub data Outlook { series: Series, idle: Idle? }

// The steps are in order of time. There's an outlook for each series, hottest first in its
// material.
pub data Plan { steps: List<Step>, outlooks: List<Outlook> }

pub fn plan(study: Study, now: Time) -> Plan {
  claim every step in result.steps { is_allowed(study, step) }
  claim every step in result.steps { step.time.seconds >= now.seconds }
  claim result.steps.all_distinct(step => step.strip)
  claim every outlook in result.outlooks {
    is_real(study, outlook.series, now) and is_complete(study, outlook.series, now)
  }

  // The lab is never told to stop while a stretch of a bracket is still wide.
  claim every outlook in result.outlooks {
    if outlook.idle == :finished { is_pinned_down(outlook.series) }
  }

  // Every strip's series is reported.
  claim every _, strip in study.strips {
    any outlook in result.outlooks { is_for(outlook.series, strip) }
  }

  var steps = final_test_steps(study, now), outlooks = List<Outlook>()
  for material, _ in study.materials {
    invariant every _, strip in study.strips {
      _rest.has(strip.purpose.material) or any outlook in outlooks { is_for(outlook.series, strip) }
    }

    invariant steps.all_distinct(step => step.strip)
    invariant every step in steps {
      study.strips.get(step.strip) is some(strip)
        and (strip.purpose.final_test is not none or not _rest.has(strip.purpose.material))
    }

    all_series = series_of(study, material, now)
    spec earlier = outlooks
    spec earlier_steps = steps
    for at, series in all_series {
      invariant outlooks.size == earlier.size + at
      invariant every i in 0..earlier.size { identical(outlooks[i], earlier[i]) }
      invariant every i in 0..at { identical(outlooks[earlier.size + i].series, all_series[i]) }
      invariant steps.all_distinct(step => step.strip)
      invariant every step in steps {
        earlier_steps.any(other => other.strip == step.strip) or any i in 0..at {
          study.strips.get(step.strip) is some(strip) and is_for(all_series[i], strip)
        }
      }

      match advise(study, series, all_series[..at], now) {
        :steps(more) => {
          steps.append(more)
          outlooks.push(Outlook { series, idle: none })
        }
        :idle(why) => outlooks.push(Outlook { series, idle: why })
      }
    }
  }

  spec unsorted = steps
  steps.sort_by(step => step.time.seconds)

  // Sorting only reorders the steps, so still no strip is named twice.
  proof permutation_distinct(steps, unsorted, step => step.strip)
  Plan { steps, outlooks }
}

// A strip that the plan may spend, and the exposure that it probably has by now.
data Candidate { name: Name, hours: F64, is_in_oven: Bool }

fn Candidate.is_ready(self, target: Aim) -> Bool { not @is_in_oven and @hours >= target.earliest }

// Logs lag behind the clock, so the plan counts time that no result is credited with yet.
fn hours_so_far(study: Study, strip: Strip, now: Time) -> F64 {
  earned = exposure(study, strip, now)
  earned.hours + earned.pending_hours
}

fn candidates(study: Study, series: Series, now: Time) -> List<Candidate> {
  claim every candidate in result {
    study.strips.get(candidate.name) is some(strip)
      and is_for(series, strip)
      and strip.test is none
      and strip.purpose.final_test is none
  }

  claim are_distinct(result)

  var found = List<Candidate>()
  for name, strip in study.strips {
    if series.has(strip) and strip.test is none and strip.purpose.final_test is none {
      found.push(Candidate {
        name,
        hours: hours_so_far(study, strip, now),
        is_in_oven: strip.oven() is not none,
      })
    }
  }

  found
}

// A strip that's out and ready comes first, and then one that's aging. So a spare on the shelf is
// kept until the strips in the oven are too old.
fn choose(supply: [Candidate], target: Aim, set_size: SetSize) -> List<Candidate> {
  claim every chosen in result { supply.has(chosen) }
  claim if are_distinct(supply) { are_distinct(result) }

  ranked = supply.filter(candidate => candidate.hours <= target.latest).sorted_by(candidate => {
    rank = if candidate.is_ready(target) { 0 } else if candidate.is_in_oven { 1 } else { 2 }
    (rank, (candidate.hours - target.hours).abs())
  })

  supply.filter(candidate => ranked.first_items(set_size).has(candidate))
}

// A set's strips have to end up together, and none of them can be made younger.
fn shared_aim(target: Aim, chosen: [Candidate]) -> Aim {
  oldest = chosen.max_by(candidate => candidate.hours) else panic("a set has strips")
  are_all_ready = chosen.all(candidate => candidate.is_ready(target))
  hours = if are_all_ready { oldest.hours } else { max(target.hours, oldest.hours) }
  Aim { ..target, hours, earliest: hours / set_ratio }
}

// Tests the strips that would join the earliest set that's short and can be added to.
fn complete_a_set(series: Series, supply: [Candidate], now: Time) -> List<Step>? {
  claim if result is some(steps) {
    every step in steps {
      is_completing(step) and step.time == now and any one in supply { one.name == step.strip }
    }
  }

  claim if result is some(steps) and are_distinct(supply) { steps.all_distinct(step => step.strip) }

  var free = supply.filter(candidate => not candidate.is_in_oven and candidate.hours > tie_hours)
  for set in series.sets() {
    (least, most) = span_once_logged(set)
    lacking = series.material.set_size - set.members.size
    if lacking > 0 {
      chosen = joiners(free, least, most, lacking)
      goal = Goal.exposure(set.hours, :completing)
      if not chosen.is_empty() {
        return chosen.map(candidate => Step {
          strip: candidate.name,
          action: :test,
          time: now,
          goal,
        })
      }
    }

    // A strip that this set reaches can't be in a later one, even if this one is full.
    free.retain(candidate => not reaches(least, candidate.hours))
  }

  none
}

// The least and the most exposure in the set, counted as a candidate's is.
fn span_once_logged(set: ResultSet) -> (F64, F64) {
  rising = set.members.map(member => member.hours + member.pending_hours).sorted_by(hours => hours)
  (rising[0], rising[rising.size - 1])
}

// The most strips, up to `lacking`, that can all join results of `least` to `most` hours. A younger
// strip would become the set's start, and then has to reach all the others.
fn joiners(free: [Candidate], least: F64, most: F64, lacking: Size) -> List<Candidate> {
  claim every joiner in result { free.has(joiner) }
  claim if are_distinct(free) { are_distinct(result) }

  var best = List<Candidate>()
  starts =
    free.map(candidate => candidate.hours).filter(hours => hours < least and reaches(hours, most))
  for start in starts + [least] {
    reached = free.filter(candidate => start <= candidate.hours and reaches(start, candidate.hours))
    group = reached.first_items(lacking)

    // Of two groups of one size, the better has the first strip that only one of them has.
    is_listed_first =
      free.first_where(one => group.has(one) != best.has(one)) is some(first) and group.has(first)
    if group.size > best.size or (group.size == best.size and is_listed_first) { best = copy group }
  }

  best
}

// The exposure that the strip is expected to earn in each hour from now on. An oven that's too cold
// is supposed to be mended at once, since a pull can be put back but aging can't be undone.
fn pace(study: Study, strip: Strip) -> F64 {
  aging_c = F64(strip.purpose.aging_c)
  if strip.oven() is some(oven)
      and study.logs.get(oven) is some(log)
      and log.readings.last() is some(last)
      and last.celsius >= aging_c - tolerance_c {
    // A day's mean evens out the thermostat, and leaves out an outage or an earlier setting.
    first =
      log.readings.partition_point(reading => last.time.seconds - reading.time.seconds > 24 * 3600)
    steady =
      log.readings[first..].filter(reading => (reading.celsius - last.celsius).abs() <= tolerance_c)
    mean_c = steady.sum(reading => reading.celsius) / F64(steady.size)
    speed(study.materials[strip.purpose.material].activation_kj, mean_c, aging_c)
  } else {
    1.0
  }
}

// The exposure that a strip in an oven is expected to have by this minute, which isn't past.
pub fn expected_hours(study: Study, strip: Strip, minute: Int, now: Time) -> F64 {
  seconds_left = if minute == now.minute() { 0 } else { minute * 60 - now.seconds }
  hours_so_far(study, strip, now) + F64(seconds_left) / 3600.0 * pace(study, strip)
}

// The next steps for a series. `hotter` is the material's series at higher temperatures.
fn advise(study: Study, series: Series, hotter: [Series], now: Time) -> Advice {
  claim if result is :steps(steps) {
    every step in steps { is_allowed(study, step) and step.time.seconds >= now.seconds }
  }

  // A series spends only its own strips, and never a reserved one, even once its day has come.
  claim if result is :steps(steps) {
    every step in steps {
      study.strips.get(step.strip) is some(strip)
        and is_for(series, strip)
        and strip.purpose.final_test is none
    }
  }

  // No strip is named twice, and no set is started with too few to count.
  claim if result is :steps(steps) {
    steps.all_distinct(step => step.strip)
      and (steps.size * 2 > series.material.set_size or every step in steps { is_completing(step) })
  }

  claim if result is :idle(:finished) { is_pinned_down(series) }

  if not series.awaiting_log.is_empty() { return :idle(:awaiting_log) }
  set_size = series.material.set_size
  supply = candidates(study, series, now)
  if complete_a_set(series, supply, now) is some(steps) { return :steps(steps) }

  var target = aim(series, hotter, sets_in(supply.size, set_size)) else return :idle(:finished)
  chosen = choose(supply, target, set_size)
  if not is_enough(chosen.size, set_size) {
    if series.material.is_in_sets() { return :idle(:too_few(set_size - chosen.size)) }
    return :idle(if supply.is_empty() { :no_strips } else { :too_old })
  }

  if series.material.is_in_sets() { target = shared_aim(target, chosen) }
  var steps = List<Step>()
  for candidate in chosen {
    steps.push(step_towards(study, candidate, target, now) else return :idle(:too_far))
  }

  :steps(steps)
}

// Returns none if the strip wouldn't reach the aim by the end of the calendar.
fn step_towards(study: Study, candidate: Candidate, target: Aim, now: Time) -> Step? {
  Candidate { name: strip, hours, is_in_oven } = candidate
  due = try hours_after(now, max(target.hours - hours, 0.0) / pace(study, study.strips[strip]))
  goal = Goal.exposure(target.hours, target.reason)
  if is_in_oven { return Step { strip, action: :pull, time: due, goal } }
  Step { strip, action: if candidate.is_ready(target) { :test } else { :load }, time: now, goal }
}

// To the nearest minute. Returns none if that's past the end of the calendar.
fn hours_after(start: Time, hours: F64) -> Time? {
  minutes = try (hours * 60.0).round().to_int(0, 1 << 40)
  Time { seconds: try Seconds.of(start.seconds + minutes * 60) }
}

// A step for each reserved strip that has been loaded and is still to be tested.
fn final_test_steps(study: Study, now: Time) -> List<Step> {
  claim every step in result { is_allowed(study, step) and step.time.seconds >= now.seconds }
  claim every step in result { study.strips[step.strip].purpose.final_test is not none }
  claim result.all_distinct(step => step.strip)

  var steps = List<Step>()
  for name, strip in study.strips {
    if strip.test is none and strip.purpose.final_test is some(day) and not strip.moves.is_empty() {
      time = if now.date() >= day {
        now
      } else {
        Time.start_of(day) else panic("the day is after today")
      }

      steps.push(Step {
        strip: name,
        action: if strip.oven() is none { :test } else { :pull },
        time,
        goal: :final_test,
      })
    }
  }

  steps
}
