// Why a planner has retired a suggestion.
pub table Reason | label: Str        | meaning: Str {
  adopted        | "Going ahead"     | "The city has agreed to do it."
  done           | "Done"            | "It has been carried out."
  declined       | "Not going ahead" | "The city can't or won't do it."
  duplicate      | "Duplicate"       | "Another suggestion covers it."
  removed        | "Removed"         | "It's spam or abuse, so only planners and its author can see it."
}

// What "Going ahead" can be changed to without a reopening.
pub type Outcome = Reason where it is :done | :declined, "Choose “Done” or “Not going ahead”."

pub type Status = open | retired(Reason)

// Retiring a suggestion for one of these reasons is agreeing to it.
pub fn Status.is_agreed(self) -> Bool { self is :retired(:adopted | :done) }
