// What a policy can say of a nested call, and how its answers for several operations combine.

pub type Treatment = allow | defer | refuse

// A deferred call waits for the operation at this level, where the outermost is 0.
pub type Ruling = allow | defer(Size) | refuse

// Takes a treatment for each operation in progress, outermost first. The strictest wins.
pub fn rule(treatments: [Treatment]) -> Ruling {
  claim (result is :refuse) == treatments.has(:refuse)

  // A call never runs inside an operation that doesn't allow it, either now or after it has waited.
  claim (result is :allow) == treatments.all(treatment => treatment == :allow)
  claim if result is :defer(level) {
    treatments.get(level) == :defer and treatments[..level].all(treatment => treatment == :allow)
  }

  if treatments.has(:refuse) { return :refuse }
  if treatments.find(:defer) is some(level) { :defer(level) } else { :allow }
}

expect rule([]) == :allow
expect rule([:allow, :defer, :defer]) == :defer(1)
expect rule([:defer, :refuse, :allow]) == :refuse
