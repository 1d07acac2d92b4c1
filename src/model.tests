// A slow model of the spec that walks the calendar a day at a time, and small labs to try it on.
// It shares no logic with the library.
import random
import ./records { Outcome, Record }
import ./samples { compared, measured }

pub const instruments: List<Text> = ["a", "b", "c", "d", "e"]
pub const last_day = 12

pub data Event { id: Text, day: Int, instrument: Text, outcome: Outcome, standard: Text }

// Instruments, each on one day.
pub type Days = Set<(Text, Int)>

// So few instruments and days make circles and ties common.
pub fn random_events(edit rng: random.Rng) -> List<Event> {
  outcomes: List<Outcome> = Outcome.all
    + [:passed_check, :passed_check, :passed_check, :passed_calibration, :passed_calibration]
  standards = instruments + ["national", "national"]
  var events = List<Event>()
  for number in 0..rng.below(25) {
    instrument = pick(edit rng, instruments)
    events.push(Event {
      id: "e{number}",
      day: 1 + rng.below(last_day),
      instrument,
      outcome: pick(edit rng, outcomes),
      standard: pick(edit rng, standards.filter(standard => standard != instrument)),
    })
  }

  events
}

pub fn pick<T: Copy>(edit rng: random.Rng, choices: [T]) -> T { choices[rng.below(choices.size)] }

// The events' records, and a measurement by each instrument on each day.
pub fn records_of(events: [Event]) -> List<Record> {
  var entries = events.map(e => compared(e.id, e.day, e.instrument, e.outcome, e.standard))
  for instrument in instruments {
    for day in 1..=last_day {
      entries.push(measured("{instrument}{day}m", day, instrument))
    }
  }

  entries
}

pub fn in_doubt(events: [Event]) -> Days {
  doubt_from(events.filter(is_failure), events, sound_events(events))
}

// Starts from the widest doubt that could be, and narrows it until it's consistent.
fn sound_events(events: [Event]) -> List<Event> {
  var sound = List<Event>()
  loop {
    doubt = doubt_from(events.filter(is_failure), events, sound)
    cleared = events.filter(event => not doubt.has((event.standard, event.day)))
    if cleared == sound { return sound }
    sound = cleared
  }
}

// Returns the days that `failures` reach, each with the number of links in its shortest chain.
pub fn reached_by(failures: [Event], events: [Event]) -> Map<(Text, Int), Int> {
  sound = sound_events(events)
  var lengths = Map<(Text, Int), Int>(), doubt = Days()
  for failure in failures {
    reach_back(edit doubt, failure, sound)
    run_forward(edit doubt, failure, sound)
  }

  for length in 1..=events.size {
    for place in doubt {
      if not lengths.has(place) { lengths[place] = length }
    }

    for event in events.filter(event => lengths.has((event.standard, event.day))) {
      if is_calibration(event) { run_forward(edit doubt, event, sound) }
      if not is_failure(event) { leave_uncleared(edit doubt, event, events, sound) }
    }
  }

  lengths
}

// Walks on from a pass that doesn't count. If a failure comes before a check that does count, the
// failure's doubt comes back through the pass.
fn leave_uncleared(edit doubt: Days, pass: Event, events: [Event], sound: [Event]) {
  for day in pass.day..=last_day {
    that_day = events.filter(e => e.instrument == pass.instrument and e.day == day)
    if day > pass.day and that_day.any(is_failure) {
      doubt.add((pass.instrument, pass.day))
      reach_back(edit doubt, pass, sound)
      return
    }

    if that_day.any(e => sound.has(e) and ends_well(e)) { return }
  }
}

fn doubt_from(failures: [Event], events: [Event], sound: [Event]) -> Days {
  var doubt = Days()
  for failure in failures {
    reach_back(edit doubt, failure, sound)
    run_forward(edit doubt, failure, sound)
  }

  // No chain has more links than there are events.
  for _ in events {
    for event in events {
      if is_calibration(event) and doubt.has((event.standard, event.day)) {
        run_forward(edit doubt, event, sound.filter(other => other != event))
      }
    }
  }

  doubt
}

fn reach_back(edit doubt: Days, start: Event, sound: [Event]) {
  for day in reverse 1..start.day {
    doubt.add((start.instrument, day))
    if sound.any(e => e.instrument == start.instrument and e.day == day and ends_well(e)) { return }
  }
}

fn run_forward(edit doubt: Days, start: Event, sound: [Event]) {
  doubt.add((start.instrument, start.day))
  if start.outcome is :adjusted_calibration and sound.has(start) { return }
  recalibrations = sound.filter(e => e.instrument == start.instrument and is_calibration(e))
  for day in start.day + 1..=last_day {
    doubt.add((start.instrument, day))
    if recalibrations.any(e => e.day == day and ends_well(e)) { return }
  }
}

fn is_failure(event: Event) -> Bool { event.outcome is not :passed_check | :passed_calibration }
fn is_calibration(event: Event) -> Bool { event.outcome is not :passed_check | :failed_check }
fn ends_well(event: Event) -> Bool { event.outcome is not :failed_check | :failed_calibration }
