# C's rand(), reduced with %.
random 0..32767 modulo

table chest
  after 49 misses roll legendary
  after 9 misses roll rare
  100 roll legendary
  900 roll rare
  49000 give coins
  5 give dragon_egg

table legendary
  avoid last 1
  1 give sword
  1 give staff
  1 give bow

table rare
  1 give gem

promise legendary within 50
promise rare within 10
shown legendary 0.2% at first
shown rare 11%
