// Plays all of a survey's nights under one strategy.
import time
import ./catalog { Field }
import ./coverage { Coverage, Visit }
import ./darkness
import ./night { Entry, Mount }
import ./scheduler { Scheduler }
import ./sky { Second }
import ./survey { Strategy, Survey }
import ./timesheet { Span, Tally }
import ./visibility
import ./weather { Weather }

// `noon` is the one before the night, and `dark` has the spans of darkness up to the next.
pub data Night { date: time.Date, noon: Second, dark: List<Span> }

pub fn Night.seconds(self) -> Int { @dark.sum(span => span.end - span.start) }

pub fn calendar(survey: Survey) -> List<Night> {
  // The nights are a day apart, and each one's darkness is within its own day, so no second is in
  // two spans.
  claim result.size == survey.nights
  claim every number, tonight in result { tonight.noon == result[0].noon + number * 86_400 }
  claim every tonight in result { darkness.are_in_one_day(tonight.dark, tonight.noon) }

  List.filled_by(survey.nights, number => {
    date = survey.date_of(number)
    noon = darkness.noon_of(survey.site, date)
    Night { date, noon, dark: darkness.dark_spans(survey.site, noon, survey.night_sun_altitude) }
  })
}

pub data Outcome { strategy: Text, tally: Tally, coverage: Coverage }

spec fn is_in_its_night(visit: Visit, nights: [Night]) -> Bool {
  nights.get(visit.night) is some(own)
    and any span in own.dark { span.start <= visit.start and visit.end <= span.end }
}

spec fn is_among(entry: Entry, visits: [Visit]) -> Bool {
  any visit in visits { visit == entry.visit(visit.night) }
}

// Claims can't name the calls of a parameter, so `play` makes them all through this.
fn pass_on<E>(date: time.Date, entry: Entry, on_entry: fn(time.Date, Entry) fails E) {
  on_entry(date, entry)
}

// Passes each exposure to `on_entry`, with the date of its night, and keeps only the totals.
pub fn play<E>(
  survey: Survey,
  fields: [Field],
  nights: [Night],
  strategy: Strategy,
  on_entry: fn(time.Date, Entry) fails E,
) -> Outcome {
  require not nights.is_empty()

  // The totals count every dark second of the season once.
  claim if succeeds {
    result.tally.total() == nights.sum(each => each.dark.sum(span => span.end - span.start))
  }

  // The exposing seconds are those of the season's exposures, each of which is in the darkness of
  // the night that it's filed under. The claims of Coverage say the rest about that history.
  claim if succeeds {
    result.tally.exposing == result.coverage.history.sum(visit => visit.end - visit.start)
      and result.coverage.window == survey.pair_window
      and every visit in result.coverage.history { is_in_its_night(visit, nights) }
  }

  // Each group is charged its own fields' exposures, by the claims of Coverage. None is over its
  // hours, and together they're charged exactly the seconds of moving, changing and exposing.
  claim if succeeds {
    result.coverage.group_of == fields.map(field => field.group)
      and result.coverage.groups.size == survey.played_groups().size
      and night.is_within_hours(survey, result.coverage)
      and result.coverage.groups.sum(group => group.charged_seconds)
        == result.tally.moving + result.tally.changing_filters + result.tally.exposing
  }

  // A night keeps to its scheduler's limits and its groups' terms, so those have to be the survey's
  // own, at its own site, and for the fields' own groups.
  claim before night.play(given, _, _, _, so_far) {
    identical(given.survey, survey) and so_far.group_of == fields.map(field => field.group)
  }

  // What's passed on, which fills the table of exposures, is that history: each exposure once, in
  // order, and with its own partner.
  claim if succeeds {
    pass_on.calls.size == result.coverage.history.size
      and every pass_on(_, entry, _) returned _ { is_among(entry, result.coverage.history) }
  }

  claim before pass_on(_, entry, _) {
    every pass_on(_, earlier, _) returned _ { earlier.exposure.start < entry.exposure.start }
  }

  directions = catalog.directions(fields)
  var rising_counts = List.filled(survey.played_groups().size, Size(0))
  for field in visibility.rising_fields(survey, fields, nights) {
    rising_counts[fields[field].group] += 1
  }

  began = nights[0].noon
  var mount = Mount { pointing: survey.site.zenith_at(began), stopped_at: began, filter: 0 }
  var weather = Weather(survey.weather, survey.seed), tally = Tally {}
  var coverage = Coverage(
    fields.map(field => field.group),
    survey.played_groups().size,
    survey.filters.size,
    survey.pair_window,
  )

  for number, tonight in nights {
    invariant tally.total()
      == nights[..number].sum(each => each.dark.sum(span => span.end - span.start))
    invariant pass_on.calls.size == coverage.history.size
    invariant every pass_on(_, entry, _) returned _ { is_among(entry, coverage.history) }
    invariant tally.exposing == coverage.history.sum(visit => visit.end - visit.start)
    invariant tally.moving + tally.changing_filters + tally.exposing
      == coverage.groups.sum(group => group.charged_seconds)

    targets = sky.precessed(directions, tonight.noon)
    scheduler = Scheduler { survey, weights: strategy.weights, targets, rising_counts }
    day = weather.next_day(tonight.noon, tonight.date.month)
    coverage.begin_night(number)
    for part, span in tonight.dark {
      invariant tally.total()
        == nights[..number].sum(each => each.dark.sum(past => past.end - past.start))
          + tonight.dark[..part].sum(past => past.end - past.start)
      invariant pass_on.calls.size == coverage.history.size
      invariant every pass_on(_, entry, _) returned _ { is_among(entry, coverage.history) }
      invariant tally.exposing == coverage.history.sum(visit => visit.end - visit.start)
      invariant tally.moving + tally.changing_filters + tally.exposing
        == coverage.groups.sum(group => group.charged_seconds)

      spec done = coverage.history.size
      log = night.play(scheduler, span, day, edit mount, edit coverage)
      tally.add(log.tally)
      for at, entry in log.entries {
        invariant pass_on.calls.size == done + at
        invariant every pass_on(_, earlier, _) returned _ {
          is_among(earlier, coverage.history[..done + at])
        }

        prove coverage.history[done + at] == entry.visit(number)
        pass_on(tonight.date, entry, on_entry)
      }
    }
  }

  Outcome { strategy: strategy.name, tally, coverage }
}
