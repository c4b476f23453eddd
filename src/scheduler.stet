// Chooses each exposure: of all the fields and filters that the telescope may take, the one that a
// strategy's weights score highest.
import ./coverage { Coverage, FieldRecord }
import ./depth { ExposureSeconds }
import ./direction { Direction }
import ./sky { Second, Sky }
import ./survey { Survey, Weights }
import ./weather { Conditions }

// A field that's this many revisit times overdue is as urgent as any can be.
const max_urgency = 2.0

// A strategy on one night. `targets` has each field's direction on that date.
pub data Scheduler { survey: read Survey, weights: Weights, targets: [Direction] }

// `deadline` is when the dome closes or the night ends.
pub data Situation {
  sky: Sky,
  conditions: Conditions,
  pointing: Direction,
  filter: Size,
  deadline: Second,
}

pub data Pick {
  field: Size,
  filter: Size,
  move_seconds: Int,
  change_seconds: Int,
  exposure_seconds: ExposureSeconds,
}

pub fn Pick.seconds(self) -> Int { @move_seconds + @change_seconds + @exposure_seconds }

// Returns none if no field can be taken now. A tie goes to the first field, and then the first
// filter.
pub fn Scheduler.choose(self, now: Situation, coverage: Coverage) -> Pick? {
  claim if result is some(pick) { @allows(pick, now) }

  var best: Pick? = none, best_score = -F64.infinity()
  for field in 0..@targets.size {
    for filter in 0..@survey.filters.size {
      pick = @priced(field, filter, now)
      if not @allows(pick, now) { continue }
      score = @score(pick, now, coverage)
      if score > best_score { (best, best_score) = (pick, score) }
    }
  }

  best
}

pub fn Scheduler.allows(self, pick: Pick, now: Situation) -> Bool {
  pick.seconds() <= now.deadline - now.sky.time
    and @survey.telescope.may_follow(@targets[pick.field], now.sky, pick.seconds())
}

fn Scheduler.priced(self, field: Size, filter: Size, now: Situation) -> Pick {
  Pick {
    field,
    filter,
    move_seconds: @survey.telescope.move_seconds(now.pointing, @targets[field]),
    change_seconds: @survey.telescope.change_seconds(now.filter, filter),
    exposure_seconds: @survey.filters[filter].exposure_seconds,
  }
}

fn Scheduler.score(self, pick: Pick, now: Situation, coverage: Coverage) -> F64 {
  record = coverage.fields[pick.field]
  start = now.sky.time + pick.move_seconds + pick.change_seconds

  // The pair has to be due already, or a needless filter change would be a way to wait for it.
  completes_pair = record.tonight.is_due(now.sky.time) and record.tonight.is_due(start)
  @weights.depth * @quality(pick, now)
    + @weights.evenness * @shallowness(record, pick.filter, coverage)
    + @weights.revisit * @urgency(record, coverage.night)
    + @weights.pair * F64(Int(completes_pair))
    + @weights.filter_share * @hours_behind(pick.filter, coverage)
    - @weights.move * F64(pick.move_seconds) / 60.0
    - @weights.filter_change * F64(pick.change_seconds) / 60.0
}

// Compares an exposure now with one of the same field at its highest, in a dark and ordinary sky. A
// field that never gets high can then compete with one that passes overhead.
fn Scheduler.quality(self, pick: Pick, now: Situation) -> F64 {
  target = @targets[pick.field]
  filter = @survey.filters[pick.filter]
  best_airmass = depth.airmass(sky.highest_sine(target, now.sky.zenith))
  filter.efficiency(target, now.sky, now.conditions) / filter.dark_efficiency(best_airmass)
}

// Runs from -1, for a field that's far deeper in this filter than the average, to 1.
fn Scheduler.shallowness(self, record: FieldRecord, filter: Size, coverage: Coverage) -> F64 {
  average = coverage.filters[filter].effective_seconds / F64(coverage.fields.size)
  own = record.effective_seconds[filter]
  (average - own) / (average + own + F64(@survey.filters[filter].exposure_seconds))
}

fn Scheduler.urgency(self, record: FieldRecord, night: Int) -> F64 {
  last = record.nights.last() else return max_urgency
  min(F64(night - last) / F64(@survey.revisit_nights), max_urgency)
}

// Returns how far a filter's exposing time is short of its share.
fn Scheduler.hours_behind(self, filter: Size, coverage: Coverage) -> F64 {
  share = @survey.filters[filter].share / @survey.filters.sum(each => F64(each.share))
  due = share * F64(coverage.filters.sum(record => record.exposing_seconds))
  (due - F64(coverage.filters[filter].exposing_seconds)) / 3600.0
}
