// One strip's history, and the rules about what can happen to it.
import json { Json }
import time
import ./lab_time { Time }
import ./materials { SetCelsius, Strength, read_strength }
import ./names { Name }
import ./refusal { Refusal }

// What a strip is for. One with a `final_test` is reserved until that day.
pub data Purpose { material: Name, aging_c: SetCelsius, final_test: time.Date? }

// From this time until its next move, the strip is in this oven, or in none.
pub data Move { time: Time, oven: Name? }

// A strip that broke in the grips or was lost is spoiled: it's spent, but tells us nothing.
pub type Outcome = strength(Strength) | spoiled

pub data Test { time: Time, outcome: Outcome }

pub data RefusedMove { move: Move, refusal: Refusal }

pub type Strip {
  pub readonly purpose: Purpose,
  pub readonly moves: List<Move> = [],
  pub readonly test: Test? = none,
}
  // A strip is in one place at a time.
  claim every i in 1..@moves.size { @moves[i - 1].time < @moves[i].time }
  // Testing destroys a strip, so it's in no oven then or afterwards.
  claim if @test is some(done) {
    @moves.last() is some(move) and move.oven is none and move.time <= done.time
  }
  // A reserved strip isn't tested before the day of its final test.
  claim if @test is some(done) and @purpose.final_test is some(day) { done.time.date() >= day }
  // A reservation stands, and a strip is tested at most once.
  claim every method { @purpose == old @purpose }
  claim every method except [withdraw_test] { old @test is none or @test == old @test }
  // A strip is removed only from an oven. This is a claim about each change, and not about each
  // Strip, because earlier versions saved strips that break it. Those have to be read to be mended.
  claim every method {
    if leaves_only_ovens(old @moves) { leaves_only_ovens(@moves) }
  }
  // A reserved strip is never given its first loading on a later day than its final test. Earlier
  // versions saved strips that were, so this is about each change too.
  claim every method {
    if @purpose.final_test is some(day) {
      every move in @moves {
        (old @moves).has(move) or move.oven is none or is_loaded_in_time(@moves, move, day)
      }
    }
  }

// The loading is on that day at the latest, or isn't the strip's first.
spec fn is_loaded_in_time(moves: [Move], loading: Move, day: time.Date) -> Bool {
  loading.time.date() <= day
    or any other in moves { other.oven is not none and other.time < loading.time }
}

// Each removal comes straight after a move into an oven.
pub spec fn leaves_only_ovens(moves: [Move]) -> Bool {
  every i in 0..moves.size {
    moves[i].oven is not none or (i > 0 and moves[i - 1].oven is not none)
  }
}

pub Strip is Json

pub Outcome is Shown {
  fn text(self) -> Text {
    match self {
      :strength(strength) => strength.text().without_trailing_zeros()
      :spoiled => "spoiled"
    }
  }
}

pub Outcome is FromText {
  misfit = "must be a number from 0 to a billion, with at most 4 decimals, or the word spoiled"

  fn read(text: Str) -> Outcome? {
    if text.equals_no_case_ascii("spoiled") { :spoiled } else { :strength(try read_strength(text)) }
  }
}

pub fn Strip.new(purpose: Purpose) -> Strip { Strip { purpose } }

// The oven that the strip was last put in, unless it has been taken out.
pub fn Strip.oven(self) -> Name? { (try @moves.last()).oven }

// Whether the strip was in an oven just before the move at this position.
fn Strip.is_in_oven_before(self, at: Size) -> Bool { at > 0 and @moves[at - 1].oven is not none }

fn Strip.is_removal(self, at: Size) -> Bool { at < @moves.size and @moves[at].oven is none }

// Only a study that an earlier version saved can have one.
pub fn Strip.has_stray_removal(self) -> Bool {
  claim result == not leaves_only_ovens(@moves)

  for at in 0..@moves.size {
    if @is_removal(at) and not @is_in_oven_before(at) { return true }
  }

  false
}

// Whether the strip's last move is a removal, no later than this.
fn Strip.is_out_by(self, time: Time) -> Bool {
  @moves.last() is some(last) and last.oven is none and last.time <= time
}

// A run's moves are made one at a time, so their order matters. A removal needs a loading before
// it, and another before the next removal, while a loading needs nothing. So if the moves are sound
// together, each is sound when they're added in the order of this key, or withdrawn in the reverse.
pub fn Move.loadings_first(self) -> (Bool, Time) { (@oven is none, @time) }

type Change = add | withdraw

// The moves are made on a draft with no test, since a late loading contradicts the test until its
// removal is in too. So the test is checked only against the history that they all leave.
inline fn Strip.change_moves(edit self, change: Change, moves: [Move]) {
  var draft = Strip { ..self, test: none }
  for move in moves {
    {
      match change {
        :add => draft.add_move(move)
        :withdraw => draft.withdraw_move(move)
      }
    } catch refusal {
      fail RefusedMove { move, refusal }
    }
  }

  if @test is some(test) and not draft.is_out_by(test.time) {
    fail match change {
      :add => RefusedMove { move: draft.moves[draft.moves.size - 1], refusal: :not_removed }
      :withdraw => RefusedMove { move: @moves[@moves.size - 1], refusal: :has_result }
    }
  }

  @moves = draft.moves
}

// Returns how many were new. Sound moves may be refused unless they're sorted by `loadings_first`.
pub fn Strip.add_moves(edit self, moves: [Move]) -> Int {
  claim if succeeds {
    every move in old @moves + moves { @moves.has(move) }
  }

  claim every move in @moves { moves.has(move) or (old @moves).has(move) }
  claim if every move in moves { (old @moves).has(move) } {
    succeeds and result == 0 and @moves == old @moves
  }

  size_before = @moves.size
  @change_moves(:add, moves)
  @moves.size - size_before
}

// A move may be entered late, and takes its place among the others by its time.
fn Strip.add_move(edit self, move: Move) {
  proved require @test is none
  claim if succeeds {
    @moves.has(move) and every other in old @moves { @moves.has(other) }
  }

  claim every other in @moves { other == move or (old @moves).has(other) }
  claim if (old @moves).has(move) { succeeds and @moves == old @moves }

  if @moves.has(move) { return }
  at = @moves.partition_point(other => other.time < move.time)
  if at < @moves.size and @moves[at].time == move.time { fail Refusal.move_differs }
  if move.oven is none and not @is_in_oven_before(at) { fail Refusal.not_in_an_oven }
  if move.oven is none and @is_removal(at) { fail Refusal.removed_later }
  is_first_loading = move.oven is not none and @moves[..at].all(other => other.oven is none)
  if is_first_loading and @purpose.final_test is some(day) and move.time.date() > day {
    fail Refusal.loaded_too_late
  }

  @moves.insert(at, move)
}

pub fn Strip.add_test(edit self, test: Test) -> Bool {
  claim if succeeds { @test == test and result == (old @test is none) }

  // A result is accepted again, or else if it's the first, the strip is out and its day has come.
  claim succeeds
    == if old @test is some(known) {
      known == test
    } else {
      @moves.last() is some(move)
        and move.oven is none
        and move.time <= test.time
        and if @purpose.final_test is some(day) { test.time.date() >= day }
    }

  if @test == test { return false }
  if @test is not none { fail Refusal.already_tested }
  if @purpose.final_test is some(day) and test.time.date() < day { fail Refusal.reserved }
  if not @is_out_by(test.time) { fail Refusal.not_removed }
  @test = test
  true
}

// The lab withdraws a row that was entered by mistake, and the strip is then as if it never had it.
pub fn Strip.withdraw_test(edit self, test: Test) {
  claim @test == if old @test == test { none } else { old @test }

  if @test != test { fail Refusal.not_in_study }
  @test = none
}

// Sound withdrawals may be refused unless they're in the reverse of the order of `loadings_first`.
pub fn Strip.withdraw_moves(edit self, moves: [Move]) {
  // The strip loses no other move, and gains none.
  claim every move in old @moves { moves.has(move) or @moves.has(move) }
  claim every move in @moves { (old @moves).has(move) }

  @change_moves(:withdraw, moves)
}

fn Strip.withdraw_move(edit self, move: Move) {
  proved require @test is none
  claim every other in old @moves { other == move or @moves.has(other) }
  claim every other in @moves { (old @moves).has(other) }

  at = @moves.find(move) else fail Refusal.not_in_study
  if move.oven is not none and @is_removal(at + 1) and not @is_in_oven_before(at) {
    fail Refusal.has_removal
  }

  _ = @moves.remove(at)
}
