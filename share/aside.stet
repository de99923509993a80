// Why an adviser has set a path aside.
import ./verdict { Verdict }

pub table Reason | label: Str {
  duplicate      | "Duplicate"
  mistake        | "Saved by mistake"
  unknown        | "Outcome unknown"
}

// What a path is marked as. `reason` is none unless it's set aside.
pub fn mark(verdict: Verdict, reason: Reason?) -> Text {
  if reason is none { verdict.label } else { "Set aside" }
}
