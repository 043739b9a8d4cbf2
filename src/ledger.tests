fn one_way(heats: [F64]) -> List<Tally> {
  heats.map(heat => Tally { gained: max(heat, 0.0), lost: max(-heat, 0.0) })
}

fn ledger_storing(first: F64, second: F64) -> Ledger {
  var accounts: List<Account> = [Account { sensible: first }, Account { sensible: second }]
  enter_step(edit accounts, one_way([5.0, 2.0, 1.0]), one_way([0.0, 4.0]))
  enter_step(edit accounts, one_way([-1.0, 0.0, 0.0]), one_way([0.0, -2.0]))
  close_ledger(accounts, [0.0, 0.0, 0.0], 100.0)
}

test "gains and losses are kept apart" {
  ledger = ledger_storing(2.0, 3.0)
  expect ledger.inner() == Tally { gained: 5.0, lost: 1.0 }
  expect ledger.outer() == Tally { gained: 0.0, lost: 1.0 }
  expect ledger.generated() == 2.0 and ledger.stored() == 5.0
  expect ledger.tolerance.is_near(117e-9, 1e-20)
  expect ledger.is_balanced()
}

test "heat that's missing, in the wrong layer or not a number is noticed" {
  expect not ledger_storing(2.0, 2.999999).is_balanced()
  expect not ledger_storing(2.0000001, 3.0000001).is_balanced()
  expect not ledger_storing(3.0, 2.0).is_balanced()
  expect not ledger_storing(2.0, F64.nan()).is_balanced()
}
