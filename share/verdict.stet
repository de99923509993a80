// What an adviser can find, and what that makes of a saved path.
import ./tree { Route, ServiceName }

// The service that a person really needed. If their edition offered it, this has the correct path.
pub type Need = offered(Route) | missing(ServiceName)

pub table Verdict | label: Str {
  waiting         | "Waiting"
  right           | "Right service"
  wrong           | "Wrong service"
  missing         | "Not in the guide"
}

pub fn verdict_on(taken: [Int], need: read Need?) -> Verdict {
  match need {
    none => :waiting
    some(:offered(correct)) => if taken == correct { :right } else { :wrong }
    some(:missing(_)) => :missing
  }
}
