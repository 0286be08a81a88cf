// Helps the scripts to judge an answer, and to say which rule it broke.

import handles { Cut, Surface }
import ./audit { broken_rule }

pub data Mismatch { mesh: Text, rule: Text }

pub fn check_rules(name: Str, rules: [(Str, Bool)]) {
  for (rule, holds) in rules {
    if not holds { fail Mismatch { mesh: name, rule } }
  }
}

// Checks a whole cut by the audit. `cost_of` has the costs that it was made with.
pub fn check_cut(name: Str, surface: Surface, cut: Cut, cost_of: fn(Int, Int) -> F64) {
  if broken_rule(surface, cut, cost_of) is some(rule) { fail Mismatch { mesh: name, rule } }
}

// Cuts a closed ladder or grille, checks what its loops cost, and returns how long it took.
pub fn try_cut<E>(
  name: Str,
  loop_count: Int,
  most: F64,
  make_cut: fn() -> Cut fails E,
) -> Duration {
  start = Clock.monotonic()
  cut = make_cut()
  time = Clock.monotonic() - start
  cost = cut.loops.sum(ring => ring.cost)
  Console.print("{name}: {cut.loops.size} loops cost {cost.to_fixed(0)}, in {time.ms()} ms")
  check_rules(name, [
    ("disk", cut.opened.border_count() == 1 and cut.opened.handle_count() == 0),
    ("loops", cut.loops.size == loop_count),
    ("cost", cost <= most),
  ])

  time
}
