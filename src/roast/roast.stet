// Splits a coffee roast into phases from live readings of the bean temperature. This module is all
// that a caller needs to import.

// A crash would leave a roaster blind in the middle of a batch.
must not panic

import ./deadlines
import ./evidence { are_confirmed, is_turn_lowest }
import ./lemmas
import ./noise
import ./phases { Tracker }
import ./rate
import ./readings { Window, is_in_order }
import ./settings
import ./sheet
import ./stretches { Stretch }
import ./summary

pub type Degrees = readings.Degrees
pub type Reading = readings.Reading
pub type Settings = settings.Settings
pub type Phase = phases.Phase
pub type EventKind = phases.EventKind
pub type Event = phases.Event
pub type Charge = phases.Charge
pub type Summary = summary.Summary
pub type Shares = summary.Shares
pub type Percent = summary.Percent

// A reading wasn't later than the one before it. Even an equal time is refused, since a noisy
// reading that was sent twice would otherwise confirm itself.
pub data OutOfOrder { time: Duration, latest: Duration }

OutOfOrder is Shown {
  fn text(self) -> LogLine { "the time {@time} isn't after the last one, {@latest}" }
}

// A reading was outside the settings' range of temperatures, as when the probe has failed.
pub data Unbelievable { temperature: Degrees }

Unbelievable is Shown {
  fn text(self) -> LogLine { "the temperature {@temperature} isn't believable" }
}

// The earliest time that a Duration can hold, in microseconds.
const earliest_micros = -(1 << 60)

// Follows one batch, or a day of them if the settings say so. Only the time of the newest reading
// and the rate of rise carry over from one batch to the next.
pub type Detector {
  pub readonly settings: Settings,  // `is_charged` is cleared when the first batch is over.
  pub readonly batch: Int = 1,
  pub readonly events: List<Event> = [],  // All that this batch has announced, oldest first.
  pub readonly latest: Duration? = none,  // The time of the newest reading.
  began: Duration? = none,                // The time of this batch's first.
  evidence: Window,                       // The readings that make up the newest stretch.
  trend: Window,                          // The readings that the rate of rise is taken from.
  tracker: Tracker,
  // Every reading of this batch, and of the whole day, for the proofs.
  pub readonly seen: ProofOnly<List<Reading>> = proof_only([]),
  pub readonly history: ProofOnly<List<Reading>> = proof_only([]),
}
  // Only a day has later batches, and the beans are never in at the start of one.
  claim @batch == 1 and @seen == @history
    or @batch > 1 and @settings.is_day and not @settings.is_charged

  // Each event comes at most once, and in order.
  claim every i, earlier in @events {
    every j, later in @events {
      if i < j { Int(earlier.kind) < Int(later.kind) }
    }
  }

  // No event is dated before the one that it follows. Only a first crack is dated as late as its
  // own announcement, or shares that with the event before.
  claim every event in @events { event.time < event.announced or event.is_first_crack() }
  claim every i, earlier in @events {
    every j, later in @events {
      if i < j {
        earlier.time <= later.time
          and earlier.announced <= later.announced
          and (earlier.announced < later.announced or later.is_first_crack())
      }
    }
  }

  // Only a dump can skip a threshold, so browning never ends unless drying has.
  claim every i, event in @events { event.kind is :dump or Int(event.kind) == i }

  // The phase is the one that the last event began, and the first event is the turning point.
  claim if @events.last() is some(last) {
    @tracker.phase == last.kind.begins and @events[0].kind is :turning_point
  } else {
    @tracker.phase is :preheating | :charging
  }

  // What a failed probe sends is never evidence, and never an event's temperature.
  claim every reading in @seen { @settings.believes(reading.temperature) }
  claim every reading in @history { @settings.believes(reading.temperature) }
  claim every event in @events { @settings.believes(event.temperature) }

  // Events rest on stretches that last the hold and have no gap.
  claim are_confirmed(@events, @seen, @settings, @tracker.charge)
  claim is_turn_lowest(@events, @seen, @settings, @tracker.charge)

  // Nothing is missed, and nothing is announced later than its evidence.
  claim deadlines.no_charge_is_missed(@seen, @settings, @tracker.charge)
  claim deadlines.no_turn_is_missed(@seen, @settings, @tracker.charge, @events)
  claim deadlines.no_threshold_is_missed(@seen, @settings, @events)
  claim deadlines.no_dump_is_missed(@seen, @settings, @events)

  // The rest ties the working state to the readings that were seen.
  claim every event in @events { @latest is some(latest) and event.announced <= latest }
  claim every reading in @seen { @latest is some(latest) and reading.time <= latest }
  claim @latest == @seen.last()?.time, is_in_order(@seen), @tracker.follows(@seen, @settings)
  claim @latest == @history.last()?.time, is_in_order(@history)
  claim @began == @seen.first()?.time
  claim @tracker.has_best_baseline(@seen, @settings, @events)
  claim @evidence.margin == 0, @evidence.span == @settings.hold
  claim @evidence.follows(@seen, @settings.max_gap)
  claim @trend.margin == rate.margin, @trend.span == @settings.smoothing
  claim @trend.follows(@history, @settings.max_gap)

  // Each batch takes at least a microsecond, so their count can't overflow.
  claim @batch == 1 or @latest is some(latest) and @batch <= latest.micros() - earliest_micros + 1

  // The next event is dated from the baseline or from the newest stretch, so neither may reach
  // back.
  claim if @tracker.baseline is some(baseline) {
    (every event in @events {
      (event.is_first_crack() or event.time <= baseline.first.time)
        and event.announced <= baseline.last.time
    }) and every reading in @evidence.readings() { baseline.first.time <= reading.time }
  } else {
    @events.is_empty()
      or @tracker.phase is :developing and every reading in @evidence.readings() {
        (every event in @events { event.is_first_crack() or event.time <= reading.time })
          and if @tracker.charge is some(charge) {
            charge.to.first.time <= reading.time
          } else {
            true
          }
      }
  }

pub fn Detector.new(settings: Settings) -> Detector {
  claim result.events.is_empty() and result.latest is none and result.settings == settings
  claim result.batch == 1
  claim result.seen.is_empty() and (result.phase() is :preheating) == not settings.is_charged

  Detector {
    settings,
    evidence: Window.new(settings.hold, margin: 0),
    trend: Window.new(settings.smoothing, rate.margin),
    tracker: Tracker.new(settings),
  }
}

// Takes the next reading, and returns the event that it confirms, if any. A reading that's refused
// changes nothing, so the caller can go on with the next.
pub fn Detector.add(edit self, reading: Reading) -> ignorable Event?
    fails Unbelievable | OutOfOrder {
  claim never panics
  claim if not (old @settings).believes(reading.temperature) {
    fails Unbelievable
  } else if old @latest is some(latest) and reading.time <= latest {
    fails OutOfOrder
  } else {
    succeeds
  }

  claim if fails { identical(self, old self) }
  claim if succeeds {
    @latest == reading.time and @history == old @history + [reading]
  }

  // In a day, the first reading that comes the rest after a dump's announcement begins a new batch.
  spec begins_batch = (old @settings).is_day
    and (old @events).last() is some(last)
    and last.kind is :dump
    and reading.time - last.announced >= (old @settings).rest
  claim if succeeds {
    if begins_batch {
      @batch == old @batch + 1
        and @settings == Settings { ..old @settings, is_charged: false }
        and @seen == [reading]
        and @phase() is :preheating
        and result is none
    } else {
      @batch == old @batch and @settings == old @settings and @seen == old @seen + [reading]
    }
  }

  // What has been announced is final, and an event is announced by the reading that it names.
  claim if succeeds and not begins_batch {
    if result is some(event) {
      @events == old @events + [event] and event.time < event.announced == reading.time
    } else {
      @events == old @events
    }
  }

  // No one reading can cause an event, or pass for the beans going in.
  claim if succeeds and result is some(event) {
    every doubted: Duration {
      noise.is_shown_without(doubted, @seen, @settings, old @events, event)
    }
  }

  claim if (old self).phase() is :preheating and @phase() is not :preheating {
    @phase() is :charging and every doubted: Duration {
      noise.is_charge_shown_without(doubted, @seen, @settings, reading.time)
    }
  }

  if reading.temperature < @settings.min_temperature
      or reading.temperature > @settings.max_temperature {
    fail Unbelievable { temperature: reading.temperature }
  }

  if @latest is some(latest) and reading.time <= latest {
    fail OutOfOrder { time: reading.time, latest }
  }

  if not @has_rested_by(reading.time) { return @advance(reading) }
  @begin_next_batch(reading)
  none
}

// Takes a reading into this batch, and returns the event that it confirms, if any.
fn Detector.advance(edit self, reading: Reading) -> ignorable Event? {
  proved require @accepts(reading)

  // These are what `add` needs from the lemmas below.
  claim if result is some(event) {
    every doubted: Duration {
      noise.is_shown_without(doubted, @seen, @settings, old @events, event)
    }
  }

  claim if (old self).phase() is :preheating and @phase() is not :preheating {
    every doubted: Duration {
      noise.is_charge_shown_without(doubted, @seen, @settings, reading.time)
    }
  }

  // A loose probe tends to misread just as it drops out and just as it comes back. Those readings
  // mustn't count as having agreed for the whole of the gap.
  if @gap_before(reading.time) is not none {
    @evidence.clear()
    @trend.clear()
  }

  proof lemmas.evidence_is_kept(@seen, reading, @settings)
  @began = @began else reading.time
  @latest = reading.time
  @seen = proof_only(@seen + [reading])
  @history = proof_only(@history + [reading])
  @trend.push(reading)
  @evidence.push(reading)
  proof lemmas.window_is_shortest(@evidence, @seen, @settings)
  if not @evidence.is_full() { return none }

  stretch = Stretch.of(@evidence.readings()) else panic("a full window has two readings")
  proof lemmas.window_is_evidence(@evidence, @seen, @settings, stretch)
  spec baseline = @tracker.baseline else stretch
  observed = @tracker.observe(@settings, stretch)
  proof lemmas.charge_is_shown(@seen, @settings, @tracker.charge, reading.time)
  event = try observed
  proof lemmas.event_is_shown(@seen, @settings, @tracker.charge, baseline, stretch, @events, event)
  @events.push(event)
  event
}

// The next batch is a new detector that has had its first reading. Only the count of batches and
// the rate of rise carry over.
fn Detector.begin_next_batch(edit self, first: Reading) {
  proved require @accepts(first), @has_rested_by(first.time)

  var next = Detector(Settings { ..@settings, is_charged: false })
  next.advance(first)
  @advance(first)  // This keeps the rate of rise unbroken.
  self = Detector { ..next, batch: @batch + 1, trend: @trend, history: @history }
}

// `add` wouldn't refuse this reading.
spec fn Detector.accepts(self, reading: Reading) -> Bool {
  @settings.believes(reading.temperature)
    and if @latest is some(latest) { latest < reading.time } else { true }
}

// Use this in place of `add` for the reading at which first crack was heard. If the batch is
// browning, that reading ends it, and otherwise it counts like any other. Returns the events that
// it announces. There are two if it also confirms the end of drying.
pub fn Detector.add_first_crack(edit self, reading: Reading) -> ignorable List<Event>
    fails Unbelievable | OutOfOrder {
  claim never panics
  claim if not (old @settings).believes(reading.temperature) {
    fails Unbelievable
  } else if old @latest is some(latest) and reading.time <= latest {
    fails OutOfOrder
  } else {
    succeeds
  }

  claim if fails { identical(self, old self) }

  // What has been announced is final, and an end of browning is exactly the marked reading.
  claim if succeeds {
    @events == if @batch == old @batch { old @events + result } else { result }
  }

  claim if succeeds {
    every event in result {
      event.announced == reading.time
        and (event.kind is not :browning_end
          or event.time == reading.time and event.temperature == reading.temperature)
    }
  }

  confirmed = @add(reading)
  if @phase() is :browning or confirmed?.kind == :browning_end { @end_browning_at(reading) }
  @events.filter(event => event.announced == reading.time)
}

// Makes the newest reading the end of browning. If it has just confirmed the threshold, nobody has
// been told yet, so the crack replaces that.
fn Detector.end_browning_at(edit self, newest: Reading) {
  proved require @seen.last() == newest
  proved require @phase() is :browning
    or @phase() is :developing and @events.last()?.announced == newest.time

  stretch = if @evidence.is_full() { Stretch.of(@evidence.readings()) } else { none }
  crack = Event {
    kind: :browning_end,
    time: newest.time,
    temperature: newest.temperature,
    announced: newest.time,
  }

  // The stretch is fit to be the baseline.
  proof lemmas.window_is_shortest(@evidence, @seen, @settings)
  proof if stretch is some(now) { lemmas.window_is_evidence(@evidence, @seen, @settings, now) }

  if @phase() is :developing { _ = @events.pop() }

  // The turning point and the end of drying are all that came before, so the crack is in order.
  prove @events.size == 2
  @tracker.begin(:developing, stretch)
  @events.push(crack)

  // So the phase is again the one that the last event began, as the type claims.
  prove @events.last() == crack
}

// Takes the next reading by `add_first_crack` if it's marked, and otherwise by `add`. Returns the
// events that it announces.
pub fn Detector.feed(edit self, reading: Reading, is_marked: Bool) -> ignorable List<Event>
    fails Unbelievable | OutOfOrder {
  if is_marked { return @add_first_crack(reading) }
  if @add(reading) is some(event) { [event] } else { [] }
}

// The two have got just as far in a batch, whatever its number and whatever came before it.
internal spec fn Detector.is_in_step_with(self, other: Detector) -> Bool {
  Settings { ..@settings, is_day: other.settings.is_day } == other.settings
    and @events == other.events
    and @latest == other.latest
    and @began == other.began
    and identical(@evidence, other.evidence)
    and identical(@tracker, other.tracker)
}

// Would a reading at this time begin the next batch of a day?
fn Detector.has_rested_by(self, time: Duration) -> Bool {
  @settings.is_day
    and @phase() is :cooling
    and @events.last() is some(dump)
    and time - dump.announced >= @settings.rest
}

// The length of the gap that a reading at this time would end, or none if there isn't one.
pub fn Detector.gap_before(self, time: Duration) -> Duration? {
  wait = time - try @latest
  if wait > @settings.max_gap { wait } else { none }
}

// The smoothed rate of rise, in degrees a minute. It's none at first and after a gap, until the
// readings cover the smoothing time with one to spare at each end.
pub fn Detector.rate_of_rise(self) -> F64? {
  claim never panics
  claim (result is not none)
    == any start in 0..@history.size { rate.can_start_at(start, @history, @settings) }

  if @trend.is_full() { rate.degrees_per_minute(@trend.readings()) } else { none }
}

// When the beans went in, or none until that's known. It's dated as a dump is, by the last stretch
// before its fall. If they were in from the start, it has the time of the first reading.
pub fn Detector.charge(self) -> Charge? {
  claim never panics
  claim (result is none) == (@phase() is :preheating or @seen.is_empty())
  claim if result is some(charge) {
    evidence.confirms_charge(charge, @seen, @settings)
      and every event in @events { charge.time <= event.time }
  }

  if @settings.is_charged { return Charge { time: try @began, temperature: none } }
  edge = (try @tracker.charge).from
  Charge { time: edge.last.time, temperature: edge.low }
}

// The batch's row in the log sheet. It's there from the reading that announces the dump, until the
// next batch begins.
pub fn Detector.summary(self) -> Summary? {
  claim never panics
  claim (result is not none) == @events.any(event => event.kind is :dump)
  claim if result is some(row) {
    row.batch == @batch
      and row.charge == @charge()
      and sheet.matches_events(row, @events)
      and sheet.has_true_shares(row)
      and sheet.adds_up(row)
  }

  Summary.of(@batch, try @charge(), @events)
}

// The phase as far as it has been confirmed, which is a little behind the roast itself.
pub fn Detector.phase(self) -> Phase { @tracker.phase }
