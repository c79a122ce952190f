import ./catalog { Coupling }
import ./engine { CriticalSpeed }
import ./loads { Share }
import ./resonance { Approach, Resonance }

const torque = 500.0

fn outcome(name: Str, margin: F64, load: Share? = none, rated_torque: F64 = torque) -> Outcome {
  resonance = Resonance { gear: 0, mode: 1 }
  Outcome {
    coupling: Coupling { name, stiffness: 1.0, rated_torque },
    closest: Approach { resonance, speed: CriticalSpeed { order: 1.0, rpm: 1.0 }, margin },
    excited: if margin > 0.0 { [] } else { [resonance] },
    load,
  }
}

fn takes_over(preferred: Outcome, usual: Outcome) -> Bool {
  weigh(:recommended(usual), preferred, torque)
    == Advice { verdict: :recommended(preferred), remark: :displaced(usual) }
}

fn is_declined(preferred: Outcome, verdict: Verdict) -> Bool {
  weigh(verdict, preferred, torque) == Advice { verdict, remark: :declined("stock") }
}

test "any positive margin is close enough to a positive one, whatever the loads" {
  expect takes_over(outcome("stock", 1e-12), outcome("usual", 0.9))
  expect takes_over(outcome("stock", 1e-12, 1.0), outcome("usual", 0.9, 0.1))

  margin = each(0.0, -1e-12)
  expect is_declined(outcome("stock", margin), :recommended(outcome("usual", 1e-12)))
  expect is_declined(outcome("stock", margin, 0.1), :recommended(outcome("usual", 1e-12, 0.9)))
}

test "otherwise a load is, up to exactly ten points more" {
  usual = outcome("usual", each(0.0, -0.1), 0.4)
  expect takes_over(outcome("stock", -0.4, each(0.4, 0.5)), usual)
  expect is_declined(outcome("stock", -0.01, Share(0.5 + F64.epsilon())), :recommended(usual))
}

test "a coupling that's too weak is declined, though its figures are better" {
  expect is_declined(outcome("stock", 0.9, none, 499.999), :recommended(outcome("usual", 0.1)))

  margin = each(0.1, -0.1)
  expect is_declined(
    outcome("stock", margin, 0.1, 499.999),
    :recommended(outcome("usual", margin, 0.5)),
  )
}

test "so is one whose load is over 100% by any amount" {
  usual = outcome("usual", each(0.1, -0.1), 0.95)
  expect takes_over(outcome("stock", usual.closest.margin, 1.0), usual)
  expect is_declined(outcome("stock", 0.9, Share(1.0 + F64.epsilon())), :recommended(usual))
}

test "preferring the pick changes nothing, but its twin takes over" {
  usual = outcome("usual", 0.1)
  expect weigh(:recommended(usual), usual, torque) == Advice { verdict: :recommended(usual) }
  expect takes_over(outcome("stock", 0.1), usual)
}

test "if nothing is recommended, even the least bad or the strongest is declined" {
  least_bad = outcome("stock", -0.1)
  expect is_declined(least_bad, :least_bad(least_bad))
  expect is_declined(outcome("stock", 0.1, none, 499.0), :all_too_weak)
}
