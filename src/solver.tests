import random
import sim

fn nat(n: u64) -> Nat { Nat.from_u64(n) }

fn equation(scale: u64, constant: u64, terms: [(Int, u64)]) -> Equation {
  Equation {
    scale: nat(scale),
    constant: nat(constant),
    terms: terms.map(((unknown, factor)) => Term { unknown, factor: nat(factor) }),
  }
}

// 3x = 1 + y and 4y = 2 + x + y, so x is 5/8 and y is 7/8.
fn pair() -> List<Equation> { [equation(3, 1, [(1, 1)]), equation(4, 2, [(0, 1), (1, 1)])] }

fn solution(tops: [u64], bottom: u64) -> Solution {
  Solution { tops: tops.map(nat), bottom: nat(bottom) }
}

test "Go solves two equations" { expect solve(pair()) == solution([5, 7], 8) }

test "a wrong answer from Go is never used" {
  Solver.solve.answer_next(
    each(
      :ok(solution([5, 8], 8)),
      :ok(solution([5000001, 7000000], 8000000)),
      :ok(solution([0, 0], 0)),
      :ok(solution([5], 8)),
      :ok(solution([5, 7, 0], 8)),
      :malformed,
    )
  )

  expect solve(pair()) fails Unsolved {}
}

// A crash in the real one ends a test outright, so test/run.sh tries that.
type Crashing {}

Crashing is Solver {
  fn solve(self, _equations: [Equation]) -> Solver.solve { panic("Go has crashed") }
}

test "a crash in Go is a failure, and not a panic here" with Solver = Crashing {} {
  sim.allow_panics(1)
  expect solve(pair()) fails Unsolved {}
}

type Factor = u32 where it > 0

test "Go solves any system whose scales outweigh its terms" (
  rows: List<(Factor, u32, List<(u8, Factor)>)>,
) {
  equations = rows.map(((extra, constant, terms)) => {
    scale = terms.sum(((_, factor)) => u64(factor)) + extra
    equation(scale, constant, terms.map(((at, factor)) => (Int(at) % rows.size, u64(factor))))
  })

  expect solve(equations).tops.size == rows.size
}

// Each unknown is in every equation, so Go has to find the answer digit by digit.
fn dense(size: Size, scale: u64, own_factor: u64, seed: u64) -> List<Equation> {
  var rng = random.new(seed)
  List.filled_by(size, row => {
    terms = List.filled_by(
      size,
      at => (at, if at == row { own_factor } else { u64(1 + rng.below(1000)) }),
    )
    equation(scale, u64(rng.below(3)), terms)
  })
}

type Unknowns = Int where 0 <= it <= 20

test "Go solves a dense system" (size: Unknowns, extra: u32, seed: u64) {
  expect solve(dense(size, 20_000 + u64(extra), 7, seed)).tops.size == size
}

test "Go takes another prime if its first one divides a scale or a pivot" {
  first_prime: u64 = (1 << 63) - 25
  own_factor = each(u64(1), 2)
  expect solve(dense(6, first_prime + each(0, own_factor), own_factor, 1)).tops.size == 6
}
