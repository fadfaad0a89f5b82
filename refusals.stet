// Why a ledger refuses a call, and the message for each reason.

import json
import ./accountant { Epsilon }

// `needed` is the epsilon of the entries, the pending releases and the refused one together.
pub data OverBudget { needed: Epsilon, budget: Epsilon }

pub OverBudget is Shown {
  fn text(self) -> Text {
    "the release would take epsilon to {@needed}, over the budget of {@budget}"
  }
}

pub type BadName = empty | already_pending | already_committed

pub BadName is Shown {
  fn text(self) -> Text {
    match self {
      :empty => "a job's name can't be empty"
      :already_pending => "a job of that name is already pending"
      :already_committed => "a job of that name is already committed"
    }
  }
}

pub type BadCount = below_one | over_budget(OverBudget)

pub BadCount is Shown {
  fn text(self) -> Text {
    match self {
      :below_one => "a count must be at least 1, so cancel a job that ran no steps"
      :over_budget(refusal) => "the job ran more steps than it reserved, and {refusal}"
    }
  }
}

pub data NotParked { name: Text }

pub NotParked is Shown {
  fn text(self) -> Text { "no job named {json.quote(@name)} is parked" }
}
