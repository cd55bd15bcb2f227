// What's known about each item of a job, and the events that may change it. The journal is a list
// of these events, so a ledger is the same whether it was built live or read back after a crash.
part takeover

import bytes { Bytes }
import ./items as lists { is_marked, trim, unmark }

pub type State = pending | done | failed | uncertain

// How an attempt's command ended.
pub type Exit =
  | code(Int)
  | signal(Int)
  | timed_out
  | stopped       // The sitting ended before the command did.
  | lost          // The runner died, or lost track of the command.
  | too_long      // The system refused the command line, which has the item in it.
  | not_started   // The program couldn't be started, through no fault of the item's.
  | cut_off(Int)  // It exited with this code once the sitting's output was closed.

pub data Ending { at: Moment, exit: Exit, message: Text = "" }

pub type Event =
  | listed(items: List<Text>)
  | command(template: List<Text>)
  | started(item: Text, at: Moment, is_safe_to_repeat: Bool)
  | ended(item: Text, ending: Ending, will_retry: Bool)
  // Only the user asks for these two.
  | redo(items: List<Text>, at: Moment)
  | marked_done(items: List<Text>, at: Moment)
  // In a sitting with a check, a failure is held until it's judged, and is then upheld or excused.
  | held(item: Text, ending: Ending, will_retry: Bool)
  | upheld(item: Text)
  | excused(item: Text, at: Moment)
  // These three give a new list, with a takeover (takeover.stet). This one is the job's first under
  // --trim, and each item takes over what its padded lines have done since its latest `redo`.
  | trimmed_since_redos(items: List<Text>)
  // Only earlier builds wrote this one, which takes over all that the padded lines have done.
  | trimmed_across_redos(items: List<Text>)
  // Items take over from the lines on which earlier builds left byte-order marks.
  | unmarked(items: List<Text>)

pub Event is Bytes {
  is_saved = true
  trimmed_across_redos as "trimmed"
}

pub data Outcome { ending: Ending, will_retry: Bool }

// An item may itself bring the service down.
const max_excuses = 3

// Each `redo` begins a new round of the job. Rounds tell what came before a `redo` from what came
// after it, which times can't do, since the clock may be set back.
pub type Round = Int

// While an item runs, its state, attempts and last ending stay as they were before the attempt. It
// counts as running for as long as its failure is held.
pub data Entry {
  state: State = :pending,
  is_running: Bool = false,
  last: Ending? = none,
  held: Outcome? = none,
  // The round in which it got its state, and that of each of its attempts and excuses.
  state_round: Round = 0,
  attempt_rounds: List<Round> = [],
  excuse_rounds: List<Round> = [],
  // The padded or marked line whose entry this was, until the item has an attempt of its own.
  taken_over_from: Text? = none,
}

pub data Counts { done: Int = 0, pending: Int = 0, failed: Int = 0, uncertain: Int = 0 }

// An item that leaves the list keeps its entry, in case it comes back.
pub type Ledger {
  pub readonly listed: Set<Text> = Set(),
  pub readonly template: List<Text> = [],
  pub readonly is_trimmed: Bool = false,
  pub readonly is_unmarked: Bool = false,
  entries: Map<Text, Entry> = Map(),
  round: Round = 0,
  // The round that each item's latest `redo` began.
  redo_rounds: Map<Text, Round> = Map(),
}
  claim every _, entry in @entries { not (entry.is_running and entry.state is :done | :failed) }
  claim every _, entry in @entries { (entry.attempts() == 0) == (entry.last is none) }
  claim every _, entry in @entries {
    if entry.held is some(held) { entry.is_running and held.ending.exit.is_failure() }
  }

  claim every _, entry in @entries { entry.excuses() <= 3 }
  claim @round >= 0 and every _, round in @redo_rounds { round <= @round }
  claim every _, entry in @entries { entry.state_round <= @round }

// A shell reports a command that signal N killed as exit code 128 + N.
pub fn is_signal_code(code: Int) -> Bool { 129 <= code <= 159 }

// Whether the command may have been cut off midway, so that nobody knows what it did.
pub fn Exit.is_interruption(self) -> Bool {
  match self {
    :code(code) => is_signal_code(code)
    :signal(_) | :timed_out | :stopped | :lost | :cut_off(_) => true
    :too_long | :not_started => false
  }
}

// Whether the attempt is known to have failed.
pub fn Exit.is_failure(self) -> Bool {
  claim result == (self is :too_long | :code(_) and self is not :code(0 | 129..=159))

  self is not :code(0) | :not_started and not @is_interruption()
}

pub fn Event.changes(self, is_wanted: fn(Str) -> Bool) -> Bool {
  match self {
    :listed(_) | :trimmed_since_redos(_) | :trimmed_across_redos(_) | :unmarked(_) | :command(_) =>
      false
    :started(subject, _, _) | :ended(subject, _, _) => is_wanted(subject)
    :held(subject, _, _) | :upheld(subject) | :excused(subject, _) => is_wanted(subject)
    :redo(items, _) | :marked_done(items, _) => items.any(item => is_wanted(item))
  }
}

pub fn Entry.may_start(self, is_safe_to_repeat: Bool) -> Bool {
  not @is_running and (@state is :pending or (@state is :uncertain and is_safe_to_repeat))
}

pub fn Entry.attempts(self) -> Int { @attempt_rounds.size }

pub fn Entry.excuses(self) -> Int { @excuse_rounds.size }

pub fn Entry.has_excuses_left(self) -> Bool { @excuses() < max_excuses }

fn Entry.after(self, ending: Ending, will_retry: Bool, round: Round) -> Entry {
  if ending.exit is :not_started { return Entry { ..self, is_running: false } }
  state: State = if ending.exit is :code(0) {
    :done
  } else if ending.exit.is_interruption() {
    :uncertain
  } else if will_retry {
    :pending
  } else {
    :failed
  }

  Entry {
    state,
    last: ending,
    state_round: round,
    attempt_rounds: @attempt_rounds + [round],
    excuse_rounds: @excuse_rounds,
  }
}

fn Entry.upheld(self, round: Round) -> Entry {
  held = @held else panic("only a held failure is judged")
  @after(held.ending, held.will_retry, round)
}

fn Entry.excused(self, round: Round) -> Entry {
  Entry { ..self, is_running: false, held: none, excuse_rounds: @excuse_rounds + [round] }
}

pub fn Ledger.new() -> Ledger { Ledger {} }

pub fn Ledger.entry(self, item: Str) -> Entry { @entries.get(item) else Entry {} }

pub fn Ledger.state(self, item: Str) -> State { @entry(item).state }

pub fn Ledger.allows(self, event: Event) -> Bool {
  match event {
    :listed(_) | :command(_) => true
    // A second time, the padded lines' entries would undo any `redo` since the first.
    :trimmed_since_redos(_) | :trimmed_across_redos(_) =>
      not @is_trimmed and @entries.all((_, entry) => not entry.is_running)
    :unmarked(_) => not @is_unmarked and @entries.all((_, entry) => not entry.is_running)
    :started(item, _, is_safe_to_repeat) =>
      @listed.has(item) and @entry(item).may_start(is_safe_to_repeat)
    :ended(item, _, _) => @entry(item).is_running and @entry(item).held is none
    :held(item, ending, _) =>
      @entry(item).is_running and @entry(item).held is none and ending.exit.is_failure()
    :upheld(item) => @entry(item).held is not none
    :excused(item, _) => @entry(item).held is not none and @entry(item).has_excuses_left()
    :redo(items, _) | :marked_done(items, _) => items.all(item => not @entry(item).is_running)
  }
}

spec fn is_attempt_at(event: Event, item: Str) -> Bool {
  (event is :started(subject, _, _) | :ended(subject, _, _) and subject == item)
    or (event is :held(subject, _, _) | :upheld(subject) | :excused(subject, _) and subject == item)
}

spec fn is_users_request(event: Event, item: Str) -> Bool {
  event is :redo(items, _) | :marked_done(items, _) and items.has(item)
}

// Returns false, and changes nothing, if the event isn't allowed.
pub fn Ledger.apply(edit self, event: Event) -> Bool {
  claim result == (old self).allows(event)
  claim result or identical(self, old self)

  // An item starts only if it's listed, isn't running, hasn't finished, and is either pending or
  // safe to repeat. Any such item may start.
  claim if event is :started(item, _, is_safe_to_repeat) {
    result
      == (@listed.has(item)
        and not (old self).entry(item).is_running
        and match (old self).state(item) {
          :pending => true
          :uncertain => is_safe_to_repeat
          :done | :failed => false
        })
  }

  // A finished item stays as it is, unless the user asks.
  claim every item: Text {
    if (old self).state(item) is :done | :failed and not is_users_request(event, item) {
      @entry(item) == (old self).entry(item)
    }
  }

  // An item becomes done when its command exits with 0, and in no other way unless the user asks
  // or it takes over from a padded or marked line.
  claim every item: Text {
    if result
        and (old self).state(item) is not :done
        and not is_users_request(event, item)
        and not item_took_over(old self, self, item, event) {
      (@state(item) is :done)
        == (event is :ended(ended, ending, _) and ended == item and ending.exit is :code(0))
    }
  }

  // An interruption makes an item uncertain, and only a repeat, the user or a line that it takes
  // over from, and that finished, can change that.
  claim if result
      and event is :ended(item, ending, _)
      and ending.exit is :signal(_)
        | :timed_out
        | :stopped
        | :lost
        | :cut_off(_)
        | :code(129..=159) {
    @state(item) is :uncertain
  }

  claim every item: Text {
    if (old self).state(item) is :uncertain
        and not (old self).entry(item).is_running
        and not is_users_request(event, item) {
      @state(item) is :uncertain
        or (item_took_over(old self, self, item, event) and @state(item) is :done | :failed)
    }
  }

  // Any other failure leaves an item pending if it's to be retried, and failed if it isn't.
  claim if result
      and event is :ended(item, ending, will_retry)
      and ending.exit is :too_long | :code(_)
      and ending.exit is not :code(0 | 129..=159) {
    @state(item) == if will_retry { State.pending } else { State.failed }
  }

  // Starting an attempt only marks its item as running.
  claim if result and event is :started(item, _, _) {
    @entry(item) == Entry { ..(old self).entry(item), is_running: true }
  }

  // An attempt is counted once, when it ends, unless its command never started.
  claim if result and event is :ended(item, ending, _) {
    earlier = (old self).entry(item)
    if ending.exit is :not_started {
      @entry(item) == Entry { ..earlier, is_running: false }
    } else {
      @entry(item) == Entry {
        state: @state(item),
        last: ending,
        state_round: @round,
        attempt_rounds: earlier.attempt_rounds + [@round],
        excuse_rounds: earlier.excuse_rounds,
      }
    }
  }

  // Only a failure is held, never an interruption, and that changes nothing else about its item.
  claim if result and event is :held(item, ending, will_retry) {
    ending.exit.is_failure()
      and @entry(item) == Entry { ..(old self).entry(item), held: Outcome { ending, will_retry } }
  }

  // A failure that's upheld counts as it would have with no check.
  claim if result and event is :upheld(item) {
    earlier = (old self).entry(item)
    earlier.held is some(held)
      and @entry(item) == Entry {
        state: if held.will_retry { State.pending } else { State.failed },
        last: held.ending,
        state_round: @round,
        attempt_rounds: earlier.attempt_rounds + [@round],
        excuse_rounds: earlier.excuse_rounds,
      }
  }

  // One that's excused never fails its item, and costs it nothing but one of its three excuses.
  claim if event is :excused(item, _) {
    result == ((old self).entry(item).held is not none and (old self).entry(item).excuses() < 3)
  }

  claim if result and event is :excused(item, _) { @state(item) is :pending | :uncertain }
  claim if result and event is :excused(item, _) {
    earlier = (old self).entry(item)
    @entry(item) == Entry {
      state: earlier.state,
      last: earlier.last,
      state_round: earlier.state_round,
      attempt_rounds: earlier.attempt_rounds,
      excuse_rounds: earlier.excuse_rounds + [@round],
      taken_over_from: earlier.taken_over_from,
    }
  }

  claim if result and event is :redo(items, _) {
    every item in items {
      @entry(item) == Entry { state: :pending, state_round: @round }
    }
  }

  claim if result and event is :marked_done(items, _) {
    every item in items { @state(item) is :done }
  }

  // Apart from a takeover, no event touches an item that it doesn't name.
  claim every item: Text {
    if not is_attempt_at(event, item) and not is_users_request(event, item) {
      @entry(item) == (old self).entry(item) or item_took_over(old self, self, item, event)
    }
  }

  // A new list is taken as it is, and changes nothing that's known about any item.
  claim if event is :listed(items) {
    every item: Text {
      @listed.has(item) == items.has(item) and @entry(item) == (old self).entry(item)
    }
  }

  claim if result
      and event is :listed(items)
        | :trimmed_since_redos(items)
        | :trimmed_across_redos(items)
        | :unmarked(items)
      and items.all_distinct(item => item) {
    @listed.keys() == items
  }

  claim event is :listed(_) or event.is_takeover() or identical(@listed, old @listed)

  // A takeover never lets finished work run again, or makes interrupted work pending, unless its
  // item has been redone since.
  claim if result and event.is_takeover() {
    every line: Text { keeps_line_settled(old self, self, line, event) }
  }

  // Nor does it cancel a redo. An item is set aside only for what a line did after that.
  claim if event is :trimmed_since_redos(_) | :unmarked(_) {
    every item: Text {
      @state(item) == (old self).state(item) or any line, _ in (old self).entries {
        (old self).item_taking_over(line, event) == item
          and (old self).state(line) == @state(item)
          and not (old self).is_outdated(line, item)
      }
    }
  }

  // A redo comes after all that other lines have done, and before all that they do later.
  claim if result and event is :redo(items, _) {
    every item in items {
      every line: Text { items.has(line) or @is_outdated(line, item) }
    }
  }

  claim if not event.is_takeover() {
    every line: Text, item: Text {
      if @state(line) != (old self).state(line) {
        not @is_outdated(line, item)
      } else {
        (old self).is_outdated(line, item)
          or not @is_outdated(line, item)
          or (event is :redo(items, _) and items.has(item))
      }
    }
  }

  claim @is_trimmed == (old @is_trimmed or (result and event.trims()))
  claim @is_unmarked == (old @is_unmarked or (result and event is :unmarked(_)))

  if not @allows(event) { return false }
  match event {
    :command(template) => @template = template
    :listed(items) => @listed = Set.of(items)
    :trimmed_since_redos(items) | :trimmed_across_redos(items) | :unmarked(items) => {
      @take_over(event)
      @listed = Set.of(items)
      if event is :unmarked(_) { @is_unmarked = true } else { @is_trimmed = true }
    }
    :started(item, _, _) => @entries[item] = Entry { ..@entry(item), is_running: true }
    :ended(item, ending, will_retry) =>
      @entries[item] = @entry(item).after(ending, will_retry, @round)
    :held(item, ending, will_retry) => @entries[item] = Entry {
      ..@entry(item),
      held: Outcome { ending, will_retry },
    }
    :upheld(item) => @entries[item] = @entry(item).upheld(@round)
    :excused(item, _) => @entries[item] = @entry(item).excused(@round)
    :redo(items, _) => {
      @begin_round(items)
      @reset(items, :pending)
    }
    :marked_done(items, _) => @reset(items, :done)
  }

  true
}

fn Ledger.begin_round(edit self, redone: [Text]) {
  claim @round == old @round + 1
  claim every item: Text {
    @redo_rounds.get(item) == if redone.has(item) { @round } else { (old @redo_rounds).get(item) }
  }

  @round += 1
  for item in redone { @redo_rounds[item] = @round }
}

fn Ledger.reset(edit self, items: [Text], state: State) {
  claim identical(@listed, old @listed)
  claim every item: Text {
    @entry(item)
      == if items.has(item) { Entry { state, state_round: @round } } else { (old self).entry(item) }
  }

  for item in items { @entries[item] = Entry { state, state_round: @round } }
}

// Returns the events that end the attempts which a dead runner left open. A failure that it hadn't
// judged stands, and any other attempt is lost.
pub fn Ledger.closing_events(self, now: Moment) -> List<Event> {
  claim every event in result {
    (event is :upheld(_) or (event is :ended(_, ending, _) and ending.exit is :lost))
      and @allows(event)
  }

  claim every item: Text {
    if @entry(item).is_running { closes(result, item, now) }
  }

  var events = List<Event>()
  for item, entry in @entries {
    if entry.held is not none {
      events.push(:upheld(item))
    } else if entry.is_running {
      events.push(:ended(item, Ending { at: now, exit: :lost }, false))
    }
  }

  events
}

pub spec fn closes(events: [Event], item: Text, now: Moment) -> Bool {
  events.has(:upheld(item)) or events.has(:ended(item, Ending { at: now, exit: :lost }, false))
}

// Returns the ledger as the next sitting will find it.
pub fn Ledger.without_runner(take self, now: Moment) -> Ledger {
  for event in @closing_events(now) { _ = @apply(event) }
  self
}

pub fn Ledger.counts(self) -> Counts {
  claim result.done + result.pending + result.failed + result.uncertain == @listed.size
  claim result.done == @listed.count(item => @state(item) is :done)
  claim result.pending == @listed.count(item => @state(item) is :pending)
  claim result.failed == @listed.count(item => @state(item) is :failed)

  var counts = Counts {}
  for item in @listed {
    match @state(item) {
      :done => counts.done += 1
      :pending => counts.pending += 1
      :failed => counts.failed += 1
      :uncertain => counts.uncertain += 1
    }
  }

  counts
}
