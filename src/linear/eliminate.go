package linear

import "container/heap"

// A field is the arithmetic that an elimination works in.
type field[T any] interface {
	add(a, b T) T
	mul(a, b T) T
	one() T
	// overOneMinus returns 1 / (1 - a), or false if a is 1.
	overOneMinus(a T) (T, bool)
	// bits says how costly a number is to work with.
	bits(a T) int
}

// A step records how one unknown was eliminated, so that it can be done to any constants.
type step[T any] struct {
	unknown int
	gain    T         // what its row was multiplied by, to take the unknown out of its own terms
	terms   []Term[T] // its row after that, which mentions no unknown of an earlier step
	users   []Term[T] // the rows that it was put into, each with the factor that the unknown had there
}

// An elimination is sparse Gaussian elimination on the terms of some rows.
type elimination[T any] struct {
	field[T]
	rows  []map[int]T    // each unknown's factor in each row, or nil once the row is eliminated
	users []map[int]bool // the other rows that mention each unknown
	steps []step[T]
}

func newElimination[T any](f field[T], rows [][]Term[T]) *elimination[T] {
	e := &elimination[T]{field: f}
	for range rows {
		e.rows = append(e.rows, map[int]T{})
		e.users = append(e.users, map[int]bool{})
	}
	for i, terms := range rows {
		for _, term := range terms {
			e.addTerm(i, term.Unknown, term.Factor)
		}
	}
	return e
}

func (e *elimination[T]) addTerm(row, unknown int, factor T) {
	if had, ok := e.rows[row][unknown]; ok {
		factor = e.add(had, factor)
	} else if unknown != row {
		e.users[unknown][row] = true
	}
	e.rows[row][unknown] = factor
}

// growth is the most that eliminating an unknown can add to the number of terms.
func (e *elimination[T]) growth(unknown int) int {
	users, terms := len(e.users[unknown]), len(e.rows[unknown])
	if _, ok := e.rows[unknown][unknown]; ok {
		terms--
	}
	if users == 0 {
		return -len(e.rows) // Nothing has to be worked out for it, so it goes before any other.
	}
	return users*terms - users - terms
}

// run eliminates the unknowns that add the fewest terms first, and stops when each that's left could
// add more than maxGrowth. It returns false if it would have to divide by zero.
//
// Of two that add as many, the one with shorter numbers goes first. A long counter is then halved
// again and again, and few of its numbers get long.
func (e *elimination[T]) run(maxGrowth int) bool {
	queue := &candidates{}
	offers := make([]int, len(e.rows))
	sizes := make([]int, len(e.rows))
	offer := func(i int) {
		offers[i]++
		heap.Push(queue, candidate{unknown: i, offer: offers[i], growth: e.growth(i), bits: sizes[i]})
	}
	for i := range e.rows {
		offer(i)
	}

	for queue.Len() > 0 {
		next := heap.Pop(queue).(candidate)
		if next.offer != offers[next.unknown] {
			continue // A later offer replaced this one.
		}
		if next.growth > maxGrowth {
			break
		}
		s, ok := e.eliminate(next.unknown)
		if !ok {
			return false
		}
		for _, user := range s.users {
			sizes[user.Unknown] = max(sizes[user.Unknown], e.bits(user.Factor)+sizes[s.unknown])
			offer(user.Unknown)
		}
		for _, term := range s.terms {
			offer(term.Unknown)
		}
	}
	return true
}

// eliminate solves row k for its own unknown, and puts the result into the rows that mention it.
func (e *elimination[T]) eliminate(k int) (step[T], bool) {
	s := step[T]{unknown: k, gain: e.one()}
	own, mentionsItself := e.rows[k][k]
	if mentionsItself {
		var ok bool
		if s.gain, ok = e.overOneMinus(own); !ok {
			return s, false
		}
		delete(e.rows[k], k)
	}

	for unknown, factor := range e.rows[k] {
		if mentionsItself {
			factor = e.mul(factor, s.gain)
		}
		s.terms = append(s.terms, Term[T]{unknown, factor})
		delete(e.users[unknown], k)
	}
	for user := range e.users[k] {
		share := e.rows[user][k]
		delete(e.rows[user], k)
		s.users = append(s.users, Term[T]{user, share})
		for _, term := range s.terms {
			e.addTerm(user, term.Unknown, e.mul(share, term.Factor))
		}
	}

	e.rows[k], e.users[k] = nil, nil
	e.steps = append(e.steps, s)
	return s, true
}

// carry does to the rows' constants what the steps did to their terms.
func (e *elimination[T]) carry(constants []T) {
	for _, s := range e.steps {
		constant := e.mul(constants[s.unknown], s.gain)
		constants[s.unknown] = constant
		for _, user := range s.users {
			constants[user.Unknown] = e.add(constants[user.Unknown], e.mul(user.Factor, constant))
		}
	}
}

type candidate struct{ unknown, offer, growth, bits int }

// candidates is a heap with the cheapest unknown first.
type candidates []candidate

func (c candidates) Len() int      { return len(c) }
func (c candidates) Swap(i, j int) { c[i], c[j] = c[j], c[i] }
func (c *candidates) Push(x any)   { *c = append(*c, x.(candidate)) }

func (c candidates) Less(i, j int) bool {
	if c[i].growth != c[j].growth {
		return c[i].growth < c[j].growth
	}
	if c[i].bits != c[j].bits {
		return c[i].bits < c[j].bits
	}
	return c[i].unknown < c[j].unknown
}

func (c *candidates) Pop() any {
	last := (*c)[len(*c)-1]
	*c = (*c)[:len(*c)-1]
	return last
}
