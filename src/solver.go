// The Go side of solver.stet: sparse Gaussian elimination on exact rationals.
package main

import (
	"container/heap"
	"context"
	"math/big"
)

// A row says that its own unknown is constant plus each factor times another unknown.
type row struct {
	constant *big.Rat
	factors  map[int]*big.Rat
	users    map[int]bool // the other rows that mention this row's unknown, and are still to solve
	isDone   bool
}

func Solve(_ context.Context, equations []Equation) Solution {
	rows := toRows(equations)
	order := eliminateAll(rows)

	// Each row now mentions only the unknowns that were eliminated after its own.
	values := make([]*big.Rat, len(rows))
	for at := len(order) - 1; at >= 0; at-- {
		r := rows[order[at]]
		value := r.constant
		for unknown, factor := range r.factors {
			value = add(value, mul(factor, values[unknown]))
		}
		values[order[at]] = value
	}
	return overCommonBottom(values)
}

func toRows(equations []Equation) []*row {
	rows := make([]*row, len(equations))
	for i, equation := range equations {
		rows[i] = &row{
			constant: new(big.Rat).SetFrac(equation.Constant, equation.Scale),
			factors:  map[int]*big.Rat{},
			users:    map[int]bool{},
		}
	}
	for i, equation := range equations {
		for _, term := range equation.Terms {
			addTerm(rows, i, term.Unknown, new(big.Rat).SetFrac(term.Factor, equation.Scale))
		}
	}
	return rows
}

func addTerm(rows []*row, i, unknown int, factor *big.Rat) {
	if had, ok := rows[i].factors[unknown]; ok {
		factor = add(had, factor)
	}
	rows[i].factors[unknown] = factor
	if unknown != i {
		rows[unknown].users[i] = true
	}
}

// eliminateAll returns the order in which it eliminated the unknowns. It always takes the one that
// can add the fewest terms (Markowitz's rule), which keeps the rows of a counter short.
func eliminateAll(rows []*row) []int {
	cost := func(i int) int { return len(rows[i].users) * len(rows[i].factors) }
	queue := &candidates{}
	offer := func(i int) { heap.Push(queue, candidate{cost: cost(i), unknown: i}) }
	for i := range rows {
		offer(i)
	}

	order := make([]int, 0, len(rows))
	for len(order) < len(rows) {
		next := heap.Pop(queue).(candidate)
		r := rows[next.unknown]
		if r.isDone || next.cost != cost(next.unknown) {
			continue // A later offer replaced this one.
		}
		eliminate(rows, next.unknown)
		order = append(order, next.unknown)
		for user := range r.users {
			offer(user)
		}
		for unknown := range r.factors {
			offer(unknown)
		}
	}
	return order
}

// eliminate solves row k for its own unknown, and puts the result into the rows that mention it.
func eliminate(rows []*row, k int) {
	r := rows[k]
	r.isDone = true
	if own, ok := r.factors[k]; ok {
		delete(r.factors, k)
		rest := new(big.Rat).Sub(big.NewRat(1, 1), own) // It's above 0 for a walk that ends.
		rest.Inv(rest)
		r.constant = mul(r.constant, rest)
		for unknown, factor := range r.factors {
			r.factors[unknown] = mul(factor, rest)
		}
	}

	for unknown := range r.factors {
		delete(rows[unknown].users, k)
	}
	for i := range r.users {
		user := rows[i]
		share := user.factors[k]
		delete(user.factors, k)
		user.constant = add(user.constant, mul(share, r.constant))
		for unknown, factor := range r.factors {
			addTerm(rows, i, unknown, mul(share, factor))
		}
	}
}

func add(a, b *big.Rat) *big.Rat { return new(big.Rat).Add(a, b) }

func mul(a, b *big.Rat) *big.Rat { return new(big.Rat).Mul(a, b) }

func overCommonBottom(values []*big.Rat) Solution {
	bottom := big.NewInt(1)
	for _, value := range values {
		missing := new(big.Int).GCD(nil, nil, bottom, value.Denom())
		bottom.Mul(bottom, missing.Quo(value.Denom(), missing))
	}

	tops := make([]*big.Int, len(values))
	for i, value := range values {
		tops[i] = new(big.Int).Quo(bottom, value.Denom())
		tops[i].Mul(tops[i], value.Num())
	}
	return Solution{Tops: tops, Bottom: bottom}
}

type candidate struct{ cost, unknown int }

// candidates is a heap with the cheapest unknown first.
type candidates []candidate

func (c candidates) Len() int      { return len(c) }
func (c candidates) Swap(i, j int) { c[i], c[j] = c[j], c[i] }
func (c *candidates) Push(x any)   { *c = append(*c, x.(candidate)) }

func (c candidates) Less(i, j int) bool {
	if c[i].cost != c[j].cost {
		return c[i].cost < c[j].cost
	}
	return c[i].unknown < c[j].unknown
}

func (c *candidates) Pop() any {
	last := (*c)[len(*c)-1]
	*c = (*c)[:len(*c)-1]
	return last
}
