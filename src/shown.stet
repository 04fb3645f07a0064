// The odds that players are shown, and whether they're true.
import big { Nat }
import ./digits
import ./fraction { Fraction }

// `slack` is how far off the figure may be from rounding alone.
pub data Figure { text: Text, chance: Fraction, slack: Fraction }

// Reads a chance such as 0.60% or 1/200. A percentage may have been rounded to its last digit,
// but a fraction is taken at its word.
pub fn parse(text: Str) -> Figure? {
  figure = try if text.strip_suffix("%") is some(number) { percentage(number) } else { odds(text) }
  if Fraction.of(1).is_below(figure.chance) { none } else { figure }
}

fn percentage(number: Str) -> Figure? {
  (whole, after_point) = number.cut('.')
  places = after_point else ""
  units = try digits.parse("{whole}{places}")
  scale = Nat.from_u64(10).pow(places.size + 2)
  Figure {
    text: "{number}%",
    chance: Fraction(units, scale),
    slack: Fraction(Nat.from_u64(1), scale.add(scale)),
  }
}

fn odds(text: Str) -> Figure? {
  (above, below) = text.cut('/')
  top = try digits.parse(above)
  bottom = try digits.parse(try below)
  if bottom.is_zero() { return none }
  Figure { text, chance: Fraction(top, bottom), slack: Fraction.of(0) }
}

pub table Agreement | is_true: Bool {
  exact             | true
  rounded           | true
  overstated        | false
  understated       | false
}

pub spec fn Agreement.describes(self, figure: Figure, real: Fraction) -> Bool {
  (top, bottom) = (figure.chance.top.value(), figure.chance.bottom.value())
  excess = top * real.bottom.value() - real.top.value() * bottom
  is_close = excess.abs() * figure.slack.bottom.value()
    <= figure.slack.top.value() * (real.bottom.value() * bottom)
  if excess == 0 { return self is :exact }
  if is_close and top != 0 and top != bottom { return self is :rounded }
  if excess > 0 { self is :overstated } else { self is :understated }
}

pub fn Figure.compare(self, real: Fraction) -> Agreement {
  claim result.describes(self, real)

  // Rounding never excuses telling players that a prize is certain or impossible when it isn't.
  claim if result.is_true and (@chance.is_one() or @chance.is_zero()) { real == @chance }

  proof real.equals_by_value(@chance)
  if real == @chance { return :exact }
  may_round = not @chance.is_zero() and not @chance.is_one()
  if may_round and not @slack.is_below(real.distance(@chance)) { return :rounded }
  if real.is_below(@chance) { :overstated } else { :understated }
}
