// Package linear solves sparse linear equations in exact rationals.
package linear

import "math/big"

// Row i says that x[i] is Constant plus each term's Factor times x[Unknown].
type Row struct {
	Constant *big.Rat
	Terms    []Term[*big.Rat]
}

type Term[T any] struct {
	Unknown int
	Factor  T
}

// Solve returns each x[i] as tops[i] / bottom. The rows have to describe a walk that's sure to end.
func Solve(rows []Row) (tops []*big.Int, bottom *big.Int) {
	terms := make([][]Term[*big.Rat], len(rows))
	constants := make([]*big.Rat, len(rows))
	for i, row := range rows {
		terms[i], constants[i] = row.Terms, row.Constant
	}

	// Counters go this way, since each of their states has few ways in or few ways out.
	e := newElimination[*big.Rat](rationals{}, terms)
	if !e.run(0) {
		panic("the equations don't have just one solution")
	}
	e.carry(constants)

	values, bottom := solveRest(e, constants)

	// The first pass finds the common bottom. Doing it all again over that bottom is much quicker
	// than multiplying up each value that was found over a smaller one.
	for range 2 {
		for at := len(e.steps) - 1; at >= 0; at-- {
			s := e.steps[at]
			values[s.unknown] = evaluate(Row{constants[s.unknown], s.terms}, values, bottom)
			bottom = values[s.unknown].bottom
		}
	}

	return topsOver(values, bottom), bottom
}

// solveRest finds the values of the unknowns that haven't been eliminated.
func solveRest(e *elimination[*big.Rat], constants []*big.Rat) (values []ratio, bottom *big.Int) {
	var unknowns []int
	positions := map[int]int{}
	for unknown, factors := range e.rows {
		if factors != nil {
			positions[unknown] = len(unknowns)
			unknowns = append(unknowns, unknown)
		}
	}

	rows := make([]wholeRow, len(unknowns))
	for at, unknown := range unknowns {
		row := Row{Constant: constants[unknown]}
		for other, factor := range e.rows[unknown] {
			row.Terms = append(row.Terms, Term[*big.Rat]{positions[other], factor})
		}
		rows[at] = clearFractions(row)
	}

	tops, bottom := solveByLifting(rows)
	values = make([]ratio, len(e.rows))
	for at, unknown := range unknowns {
		values[unknown] = ratio{tops[at], bottom}
	}
	return values, bottom
}

// A ratio isn't kept in lowest terms, as a big.Rat is. Reducing long numbers would take far longer
// than the rest of the work.
type ratio struct{ top, bottom *big.Int }

// topOver rewrites the ratio over a multiple of its bottom, and returns its top.
func (r *ratio) topOver(bottom *big.Int) *big.Int {
	if r.bottom != bottom {
		factor := new(big.Int).Quo(bottom, r.bottom)
		r.top, r.bottom = factor.Mul(factor, r.top), bottom
	}
	return r.top
}

func topsOver(values []ratio, bottom *big.Int) []*big.Int {
	tops := make([]*big.Int, len(values))
	for i := range values {
		tops[i] = values[i].topOver(bottom)
	}
	return tops
}

// evaluate returns a row's value over bottom, or over the least multiple of it that will do.
func evaluate(row Row, values []ratio, bottom *big.Int) ratio {
	whole := clearFractions(row)
	sum := new(big.Int).Mul(whole.constant, bottom)
	product := new(big.Int)
	for _, term := range whole.terms {
		sum.Add(sum, product.Mul(term.Factor, values[term.Unknown].topOver(bottom)))
	}

	common := new(big.Int).GCD(nil, nil, sum, whole.scale)
	if common.Cmp(whole.scale) != 0 {
		bottom = new(big.Int).Mul(bottom, product.Quo(whole.scale, common))
	}
	return ratio{sum.Quo(sum, common), bottom}
}

// A wholeRow says that scale times its unknown is constant plus its terms.
type wholeRow struct {
	scale, constant *big.Int
	terms           []Term[*big.Int]
}

func clearFractions(row Row) wholeRow {
	scale := new(big.Int).Set(row.Constant.Denom())
	for _, term := range row.Terms {
		missing := new(big.Int).GCD(nil, nil, scale, term.Factor.Denom())
		scale.Mul(scale, missing.Quo(term.Factor.Denom(), missing))
	}

	scaled := func(r *big.Rat) *big.Int {
		n := new(big.Int).Quo(scale, r.Denom())
		return n.Mul(n, r.Num())
	}
	whole := wholeRow{scale: scale, constant: scaled(row.Constant)}
	for _, term := range row.Terms {
		whole.terms = append(whole.terms, Term[*big.Int]{term.Unknown, scaled(term.Factor)})
	}
	return whole
}

type rationals struct{}

func (rationals) add(a, b *big.Rat) *big.Rat { return new(big.Rat).Add(a, b) }
func (rationals) mul(a, b *big.Rat) *big.Rat { return new(big.Rat).Mul(a, b) }
func (rationals) one() *big.Rat              { return big.NewRat(1, 1) }
func (rationals) bits(a *big.Rat) int        { return a.Denom().BitLen() }

func (r rationals) overOneMinus(a *big.Rat) (*big.Rat, bool) {
	rest := new(big.Rat).Sub(r.one(), a)
	if rest.Sign() == 0 {
		return nil, false
	}
	return rest.Inv(rest), true
}
