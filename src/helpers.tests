// Basins for tests.
import time
import ./basin { Junction, Return, Right }
import ./units { Percent, Units }

pub fn reach(name: Str, flows_to: Str, inflow: Units = 0, loss: Percent = 0) -> Junction {
  Junction { name, flows_to, inflow, loss_percent: loss }
}

pub fn outlet(name: Str, inflow: Units = 0, minimum: Units = 0) -> Junction {
  Junction { name, inflow, minimum_flow: minimum }
}

pub fn right(
  name: Str,
  year: Int,
  at: Str,
  amount: Units,
  returns: (Percent, Str)? = none,
) -> Right {
  date = time.Date.of(year, 1, 1) else panic("tests use real years")
  Right {
    name,
    date,
    at,
    amount,
    returns: returns.map(((percent, to)) => Return { at: to, percent }),
  }
}
