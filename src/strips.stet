// One strip's history, and the rules about what can happen to it.
import json { Json }
import time
import ./lab_time { Time }
import ./materials { SetCelsius }
import ./names { Name }
import ./refusal { Refusal }

// What a strip is for. One with a `final_test` is reserved until that day.
pub data Purpose { material: Name, aging_c: SetCelsius, final_test: time.Date? }

// From this time until its next move, the strip is in this oven, or in none.
pub data Move { time: Time, oven: Name? }

pub type Strip { pub readonly purpose: Purpose, pub readonly moves: List<Move> = [] }
  // A strip is in one place at a time.
  claim every i in 1..@moves.size { @moves[i - 1].time < @moves[i].time }

pub Strip is Json

pub fn Strip.new(purpose: Purpose) -> Strip { Strip { purpose } }

// The oven that the strip was last put in, unless it has been taken out.
pub fn Strip.oven(self) -> Name? { (try @moves.last()).oven }

// A move may be entered late, and takes its place among the others by its time.
pub fn Strip.add_move(edit self, move: Move) -> Bool {
  if @moves.has(move) { return false }
  at = @moves.partition_point(other => other.time < move.time)
  if at < @moves.size and @moves[at].time == move.time { fail Refusal.move_differs }
  if move.oven is none and (at == 0 or @moves[at - 1].oven is none) { fail Refusal.not_in_an_oven }
  @moves.insert(at, move)
  true
}
