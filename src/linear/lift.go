package linear

import (
	"math"
	"math/big"
	"math/bits"
)

// solveByLifting is Dixon's method, for rows that fill in as they're eliminated. It eliminates them
// once modulo a prime, where numbers don't grow, and then finds the answer's digits in that base one
// after another, until there are enough to tell which fractions they belong to. Nothing is rounded,
// and it only returns fractions that satisfy every row.
func solveByLifting(rows []wholeRow) (tops []*big.Int, bottom *big.Int) {
	system := reduceByAnyPrime(rows)
	prime := new(big.Int).SetUint64(uint64(system.prime))

	// Throughout, the answer is known + power * (the answer to the rows with these constants).
	power := big.NewInt(1)
	known := make([]*big.Int, len(rows))
	constants := make([]*big.Int, len(rows))
	digits := make([]*big.Int, len(rows))
	for i, row := range rows {
		known[i], constants[i], digits[i] = new(big.Int), new(big.Int).Set(row.constant), new(big.Int)
	}

	product := new(big.Int)
	for count, nextTry := 1, 2; ; count++ {
		for i, digit := range system.solve(constants) {
			digits[i].SetUint64(digit)
			known[i].Add(known[i], product.Mul(power, digits[i]))
		}
		for i, row := range rows {
			constants[i].Add(constants[i], row.excess(i, digits)).Quo(constants[i], prime)
		}
		power.Mul(power, prime)

		if count == nextTry {
			nextTry += (count + 2) / 3
			if tops, bottom, ok := toFractions(known, power); ok && satisfies(rows, tops, bottom) {
				return tops, bottom
			}
		}
	}
}

// excess returns the sum of the row's terms, less scale times its own unknown.
func (row wholeRow) excess(own int, values []*big.Int) *big.Int {
	sum, product := new(big.Int).Mul(row.scale, values[own]), new(big.Int)
	sum.Neg(sum)
	for _, term := range row.terms {
		sum.Add(sum, product.Mul(term.Factor, values[term.Unknown]))
	}
	return sum
}

func satisfies(rows []wholeRow, tops []*big.Int, bottom *big.Int) bool {
	for i, row := range rows {
		rest := new(big.Int).Mul(row.constant, bottom)
		if rest.Add(rest, row.excess(i, tops)).Sign() != 0 {
			return false
		}
	}
	return true
}

// toFractions finds short fractions, none of them negative, that equal the residues modulo modulus.
func toFractions(residues []*big.Int, modulus *big.Int) (tops []*big.Int, bottom *big.Int, ok bool) {
	// The margin makes it rare for a residue to have such a fraction by chance.
	maxBits := modulus.BitLen()/2 - 16
	values := make([]ratio, len(residues))
	bottom = big.NewInt(1)
	for i, residue := range residues {
		// Most values have the same bottom, and then there's no more of it to find.
		top := new(big.Int).Mul(residue, bottom)
		top, missing := shorten(top.Mod(top, modulus), modulus, maxBits)
		if missing.Sign() < 0 || bottom.BitLen()+missing.BitLen() > maxBits {
			return nil, nil, false
		}
		if missing.BitLen() > 1 {
			bottom = missing.Mul(missing, bottom)
		}
		values[i] = ratio{top, bottom}
	}
	return topsOver(values, bottom), bottom, true
}

// shorten returns a fraction that equals residue modulo modulus, and whose top has at most maxBits.
// It's Euclid's algorithm, stopped halfway.
func shorten(residue, modulus *big.Int, maxBits int) (top, bottom *big.Int) {
	top, bottom = residue, big.NewInt(1)
	lastTop, lastBottom := new(big.Int).Set(modulus), new(big.Int)
	quotient, spare := new(big.Int), new(big.Int)
	for top.BitLen() > maxBits {
		quotient.QuoRem(lastTop, top, spare)
		lastTop, top, spare = top, spare, lastTop
		lastBottom.Sub(lastBottom, spare.Mul(quotient, bottom))
		lastBottom, bottom = bottom, lastBottom
	}
	return top, bottom
}

// A reduced is a set of rows that have been eliminated modulo a prime.
type reduced struct {
	*elimination[uint64]
	prime      modulo
	overScales []uint64
}

const firstPrime = 1<<63 - 25

// reduceByAnyPrime passes over the few primes that happen to divide something that it divides by.
func reduceByAnyPrime(rows []wholeRow) reduced {
	for prime := uint64(firstPrime); ; prime -= 2 {
		if !new(big.Int).SetUint64(prime).ProbablyPrime(0) { // This is exact below 2^64.
			continue
		}
		if system, ok := reduce(rows, modulo(prime)); ok {
			return system
		}
	}
}

func reduce(rows []wholeRow, prime modulo) (reduced, bool) {
	terms := make([][]Term[uint64], len(rows))
	overScales := make([]uint64, len(rows))
	for i, row := range rows {
		var ok bool
		if overScales[i], ok = prime.invert(prime.of(row.scale)); !ok {
			return reduced{}, false
		}
		for _, term := range row.terms {
			terms[i] = append(terms[i], Term[uint64]{term.Unknown, prime.mul(prime.of(term.Factor), overScales[i])})
		}
	}

	e := newElimination[uint64](prime, terms)
	return reduced{e, prime, overScales}, e.run(math.MaxInt)
}

// solve returns the answer modulo the prime, for rows that have these constants.
func (r reduced) solve(constants []*big.Int) []uint64 {
	values := make([]uint64, len(constants))
	for i, constant := range constants {
		values[i] = r.prime.mul(r.prime.of(constant), r.overScales[i])
	}

	r.carry(values)
	for at := len(r.steps) - 1; at >= 0; at-- {
		s := r.steps[at]
		for _, term := range s.terms {
			values[s.unknown] = r.prime.add(values[s.unknown], r.prime.mul(term.Factor, values[term.Unknown]))
		}
	}
	return values
}

// A modulo is the field of remainders by a prime that's below 2^63.
type modulo uint64

func (p modulo) one() uint64     { return 1 }
func (p modulo) bits(uint64) int { return 0 }

func (p modulo) of(n *big.Int) uint64 {
	return new(big.Int).Mod(n, new(big.Int).SetUint64(uint64(p))).Uint64()
}

func (p modulo) add(a, b uint64) uint64 {
	if a+b >= uint64(p) {
		return a + b - uint64(p)
	}
	return a + b
}

func (p modulo) mul(a, b uint64) uint64 {
	high, low := bits.Mul64(a, b)
	_, remainder := bits.Div64(high, low, uint64(p))
	return remainder
}

func (p modulo) invert(a uint64) (uint64, bool) {
	if a == 0 {
		return 0, false
	}
	n := new(big.Int).SetUint64(a)
	return n.ModInverse(n, new(big.Int).SetUint64(uint64(p))).Uint64(), true
}

func (p modulo) overOneMinus(a uint64) (uint64, bool) {
	return p.invert((1 + uint64(p) - a) % uint64(p))
}
