// Whether the next exposure continues a sequence, or is picked by the weights. ../sequence.stet has
// the order of a sequence's filters.
part of scheduler

// Returns the next exposure and its place in a sequence, or none if no field can be taken now.
// `previous` is the place of the exposure that has just ended, if one has.
pub fn Scheduler.next(self, previous: Step?, now: Situation, coverage: Coverage) -> (Pick, Step)? {
  claim if result is some((pick, step)) { pick.field == step.field and pick.filter == step.filter }

  // A sequence goes on if it can. Only otherwise do the weights pick, and that begins a new one.
  claim if previous is some(step) and @carry_on(step, now, coverage) is some(following) {
    result == following
  } else {
    result == @choose(now, coverage).map(pick => {
      (pick, Step { field: pick.field, first_filter: pick.filter, filter: pick.filter, count: 1 })
    })
  }

  if previous is some(step) and @carry_on(step, now, coverage) is some(following) {
    return following
  }

  pick = try @choose(now, coverage)
  (pick, Step.first(pick.field, pick.filter))
}

// Returns none if the sequence is complete, or ends here because its next exposure isn't allowed.
fn Scheduler.carry_on(self, previous: Step, now: Situation, coverage: Coverage) -> (Pick, Step)? {
  // It stays on the field, and takes the sequence's next step just when that's allowed.
  claim if result is some((pick, _)) { pick.field == previous.field }
  claim match previous.next(
    @survey.played_groups()[coverage.group_of[previous.field]],
    @survey.filters,
    coverage.fields[previous.field].effective_seconds,
  ) {
    none => result is none
    some(step) => {
      pick = @priced(step.field, step.filter, now)
      if @allows(pick, now) and @is_within_terms(pick, coverage) {
        result == (pick, step)
      } else {
        result is none
      }
    }
  }

  group = @survey.played_groups()[coverage.group_of[previous.field]]
  stacks = coverage.fields[previous.field].effective_seconds
  step = try previous.next(group, @survey.filters, stacks)
  (try @allowed_pick(step.field, step.filter, now, coverage), step)
}
