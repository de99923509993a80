// Why an adviser has set a path aside.
import ./verdict { Verdict }

pub table Reason | label: Str {
  duplicate      | "Duplicate"
  mistake        | "Saved by mistake"
  unknown        | "Outcome unknown"
}

// What a path is marked as. `reason` is none unless it's set aside.
pub fn mark(verdict: Verdict, reason: Reason?) -> Text {
  if reason is none { verdict.label } else { "Set aside" }
}

pub const why_wrong_stays =
  "A wrong result can't be set aside, since it has to count against the question that misled them."
