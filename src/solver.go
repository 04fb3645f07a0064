// The Go side of solver.stet.
package main

import (
	"context"
	"math/big"

	"lootodds/src/linear"
)

func Solve(_ context.Context, equations []Equation) Solution {
	rows := make([]linear.Row, len(equations))
	for i, equation := range equations {
		rows[i].Constant = new(big.Rat).SetFrac(equation.Constant, equation.Scale)
		for _, term := range equation.Terms {
			factor := new(big.Rat).SetFrac(term.Factor, equation.Scale)
			rows[i].Terms = append(rows[i].Terms, linear.Term[*big.Rat]{Unknown: term.Unknown, Factor: factor})
		}
	}

	tops, bottom := linear.Solve(rows)
	return Solution{Tops: tops, Bottom: bottom}
}
