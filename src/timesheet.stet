// Accounts for the seconds of a stretch of darkness. The timesheet is also the simulation's only
// clock, so time can't pass without being counted.
import ./sky { Second }

// The seconds from `start` up to, but not including, `end`.
pub data Span { start: Second, end: Second } where start <= end

pub fn Span.seconds(self) -> Int { @end - @start }

pub type Activity = exposing | moving | changing_filters | idle | closed

// Seconds spent on each activity.
pub data Tally {
  exposing: Int = 0,
  moving: Int = 0,
  changing_filters: Int = 0,
  idle: Int = 0,
  closed: Int = 0,
}

pub fn Tally.of(self, activity: Activity) -> Int {
  match activity {
    :exposing => @exposing
    :moving => @moving
    :changing_filters => @changing_filters
    :idle => @idle
    :closed => @closed
  }
}

pub spec fn Tally.total(self) -> Int { @exposing + @moving + @changing_filters + @idle + @closed }

pub fn Tally.add(edit self, other: Tally) {
  claim every activity: Activity {
    @of(activity) == (old self).of(activity) + other.of(activity)
  }

  claim @total() == (old self).total() + other.total()

  @exposing += other.exposing
  @moving += other.moving
  @changing_filters += other.changing_filters
  @idle += other.idle
  @closed += other.closed
}

pub type Timesheet { pub readonly span: Span, pub readonly now: Second, pub readonly tally: Tally }
  // Every second so far is counted once, and none is outside the span.
  claim @tally.total() == @now - @span.start
  claim @span.start <= @now <= @span.end
  claim every activity: Activity { @tally.of(activity) >= 0 }

pub fn Timesheet.new(span: Span) -> Timesheet {
  claim result.span == span and result.now == span.start and result.tally == Tally {}

  Timesheet { span, now: span.start, tally: Tally {} }
}

pub fn Timesheet.spend(edit self, activity: Activity, seconds: Int) {
  require 0 <= seconds <= @span.end - @now

  claim @now == old @now + seconds and @span == old @span
  claim every other: Activity {
    @tally.of(other) == (old @tally).of(other) + if other == activity { seconds } else { 0 }
  }

  @now += seconds
  match activity {
    :exposing => @tally.exposing += seconds
    :moving => @tally.moving += seconds
    :changing_filters => @tally.changing_filters += seconds
    :idle => @tally.idle += seconds
    :closed => @tally.closed += seconds
  }
}

test "time passes only by being counted" {
  var sheet = Timesheet(Span { start: 100, end: 200 })
  sheet.spend(:closed, 40)
  sheet.spend(:moving, 5)
  sheet.spend(:exposing, 30)
  sheet.spend(:moving, 25)
  expect sheet.now == 200
  expect sheet.tally == Tally { closed: 40, moving: 30, exposing: 30 }
}
