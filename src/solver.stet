// Solves linear equations exactly. solver.go does the work with Go's math/big rationals, and since
// nothing is proved about that, its answer is put back into the equations here before it's used.
import big { Nat }
import tasks

// Equation i says that `scale * x[i]` is `constant` plus each term's `factor * x[unknown]`.
pub data Equation { scale: Nat, constant: Nat, terms: List<Term> }
pub data Term { unknown: Int, factor: Nat }

// Each `x[i]` is `tops[i] / bottom`.
pub data Solution { tops: List<Nat>, bottom: Nat }

pub port Solver {
  solve(equations: [Equation]) readonly within forever -> Solution
}

pub data Unsolved {}

// The equations have to describe a walk that's sure to end, which gives them just one solution.
pub fn solve(equations: [Equation]) -> Solution {
  claim if succeeds { solves(result, equations) }

  // If Go crashes, as when it runs out of memory, the call panics.
  answer = tasks.isolated(f: () => Solver.solve(equations)) catch _ { fail Unsolved {} }
  :ok(solution) = answer else fail Unsolved {}
  if not is_solution(solution, equations) { fail Unsolved {} }
  solution
}

pub spec fn solves(solution: Solution, equations: [Equation]) -> Bool {
  solution.bottom.value() > 0
    and solution.tops.size == equations.size
    and every at, equation in equations {
      equation.scale.value() * solution.tops[at].value()
        == equation.constant.value() * solution.bottom.value()
          + sum_of(equation.terms, solution.tops)
    }
}

spec fn sum_of(terms: [Term], tops: [Nat]) -> Int {
  terms.sum(term => if tops.get(term.unknown) is some(top) {
    term.factor.value() * top.value()
  } else {
    0
  })
}

fn is_solution(solution: Solution, equations: [Equation]) -> Bool {
  claim result == solves(solution, equations)

  if solution.bottom.is_zero() or solution.tops.size != equations.size { return false }
  for at, equation in equations {
    right = equation.constant.mul(solution.bottom).add(add_terms(equation.terms, solution.tops))
    if equation.scale.mul(solution.tops[at]).compare(right) != 0 { return false }
  }

  true
}

fn add_terms(terms: [Term], tops: [Nat]) -> Nat {
  claim result.value() == sum_of(terms, tops)

  var sum = Nat.zero()
  for term in terms { sum = sum.add(term.factor.mul(tops[term.unknown])) }
  sum
}
