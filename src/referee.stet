// A test in progress, and the verdicts that its two sides have given.
import ./couples { Assignment }
import ./devices { Role }
import ./refusal { Refusal }
import ./results { Result, TestNumber, Verdict }

pub type Test {
  pub readonly number: TestNumber,
  pub readonly assignment: Assignment,
  source_verdict: Verdict? = none,
  sink_verdict: Verdict? = none,
}

pub fn Test.new(number: TestNumber, assignment: Assignment) -> Test {
  claim every role: Role { result.verdict_of(role) is none }

  Test { number, assignment }
}

pub fn Test.verdict_of(self, role: Role) -> Verdict? {
  match role {
    :source => @source_verdict
    :sink => @sink_verdict
  }
}

pub fn Test.give_verdict(edit self, role: Role, verdict: Verdict) fails Refusal {
  // A side speaks once, and only for itself.
  claim succeeds == ((old self).verdict_of(role) is none)
  claim every side: Role {
    @verdict_of(side)
      == if succeeds and side == role { verdict } else { (old self).verdict_of(side) }
  }

  if @verdict_of(role) is not none { fail Refusal.already_given }
  match role {
    :source => @source_verdict = verdict
    :sink => @sink_verdict = verdict
  }
}

pub fn Test.to_result(self) -> Result? {
  // There's no result until both sides have spoken, and it's a pass exactly when both said so.
  claim (result is not none) == every role: Role { @verdict_of(role) is not none }
  claim if result is some(decided) {
    decided.has_passed() == (@verdict_of(:source) == :passed and @verdict_of(:sink) == :passed)
      and decided.features == @assignment.features
      and decided.number == @number
  }

  Result {
    number: @number,
    features: @assignment.features,
    source_verdict: try @source_verdict,
    sink_verdict: try @sink_verdict,
  }
}
