// The search's work is counted in steps, and its caller limits it in units of effort. Looking at a
// record or a value is one step.

const steps_per_copy = 32
const steps_per_part = 4
const steps_per_effort = 128

// What the caller allows. However little effort there is, enough is done to find `limit` readings.
pub data Budget { limit: Size, effort: Size }

// Returns the budget of one of this many jobs, which each have to fill the answer.
pub fn Budget.shared_among(self, job_count: Int) -> Budget {
  Budget { ..self, effort: @effort / job_count }
}

// Returns what it takes to copy a draft or a list that has this many clauses or spans.
pub fn steps_to_copy(part_count: Size) -> Int { steps_per_copy + steps_per_part * part_count }

// A piece of work takes one unit of effort, and more if it has many steps.
pub fn effort_for(steps: Int) -> Int { 1 + steps / steps_per_effort }
