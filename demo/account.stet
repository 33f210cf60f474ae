// The README's first example. The account pays out before it takes the money off the balance.

import reentry { Component, Reply, Treatment }

type Operation = withdraw(Int) | balance
type Account { balance: Int }

Account is Component {
  fn run(edit self, operation: Operation, yield: fn(edit Account, Text)) -> Reply<Int> {
    :withdraw(amount) = operation else return :done(@balance)
    if amount > @balance { return :done(0) }
    yield(edit self, "pay {amount}")
    @balance -= amount
    :done(amount)
  }

  fn observe(self) -> Int { @balance }
}

fn policy(_running: Operation, _callback: Text, _attempt: Operation) -> Treatment { :allow }

fn main() {
  report = reentry.check(Account { balance: 10 }, [:withdraw(7)], [:balance, :withdraw(7)], policy)
  Console.print("{report}")
}
