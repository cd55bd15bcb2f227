// What a sitting does about an attempt whose end is in the journal.
part of sitting

type Verdict =
  | stands
  | stands_in_outage  // It would be excused if it were a failure, so it's no reason to halt.
  | excused

// Whether a failure of this item's would be excused now.
fn Sitting.excuses(self, item: Str) -> Bool {
  claim result == (@watch.service is :down(_) and @journal.ledger.entry(item).excuses() < 3)

  @watch.service is :down(_) and @journal.ledger.entry(item).has_excuses_left()
}

// Acts on an attempt that has been judged, or isn't going to be.
fn Sitting.settle(edit self, attempt: Attempt) {
  spec subject = attempt.turn.item
  spec exit = attempt.ending.exit

  // A held failure is excused in an outage, if its item has excuses left, and otherwise stands.
  claim before Journal.record(_, event) {
    event is :excused(recorded, _) | :upheld(recorded)
      and recorded == subject
      and (event is :excused(_, _)) == (old self).excuses(subject)
  }

  claim (Journal.record called) == ((old @journal).ledger.entry(subject).held is not none)

  // Neither that nor an interruption in its place counts toward a halt.
  claim if exit is not :code(0) and (old self).excuses(subject) { identical(@streak, old @streak) }

  // Any other failure counts if it's the item's first or has a different exit, unless the sitting
  // stopped the command or couldn't start it.
  claim if exit is not :code(0) | :stopped | :not_started
      and not (old self).excuses(subject)
      and attempt.earlier_failure?.exit != exit
      and not Journal.record failed {
    @streak.items.has(subject)
  }

  // A success starts the count again, and nothing else lowers it or adds another item.
  claim if exit is :code(0) and not Journal.record failed { @streak.items.is_empty() }
  claim if exit is not :code(0) {
    every other: Text {
      other == subject or @streak.items.has(other) == (old @streak).items.has(other)
    }
  }

  // It halts at the user's limit, and not before.
  claim before Sitting.stop_for(current, reason) { current.may_stop_for(reason, old @plan) }
  claim if (old self).heeds_streak() { @heeds_streak() }
  claim if @shutdown.reason is some(:halted) and old @shutdown.reason is none {
    0 < @streak.limit <= @streak.items.size
  }

  // An excused item gets its old place back. Any other's delay counts from when its attempt ended.
  claim before Schedule.put_back(_, turn) {
    turn == attempt.turn and any Journal.record(_, event) returned _ { event is :excused(_, _) }
  }

  claim before Sitting.add_to_schedule(_, retried, now, from) {
    retried == subject and now == attempt.ending.at and from == attempt.ended_at
  }

  claim before Schedule.add_untried(_, _) { (old self).attempts_with_held(subject) == 0 }

  (item, ending) = (attempt.turn.item, attempt.ending)
  verdict = @record_verdict(item) catch problem {
    @outbox.say("{item}: {report.exit_text(ending.exit)}, but its verdict couldn't be recorded")
    return @stop_for(:cannot_record(problem))
  }

  @count_toward_halt(attempt, verdict)
  outcome = @reschedule(attempt, verdict)
  if @streak.is_too_long() and @schedule.next_due() is not none { @stop_for(:halted) }
  if ending.exit is not :code(0) | :not_started {
    @outbox.say("{item}: {outcome} ({report.exit_text(ending.exit)})")
  }
}

// Only a held failure's verdict goes in the journal, since any other attempt has counted already.
fn Sitting.record_verdict(edit self, item: Str) -> Verdict {
  claim if succeeds and result is not :excused {
    @journal.ledger.entry(item).attempts() == (old self).attempts_with_held(item)
  }

  (is_held, is_excusable) = (@journal.ledger.entry(item).held is not none, @excuses(item))
  if not is_held {
    return if is_excusable { :stands_in_outage } else { :stands }
  }

  @journal.record(if is_excusable { :excused(item, Clock.now()) } else { :upheld(item) })
  if is_excusable { :excused } else { :stands }
}

fn Sitting.count_toward_halt(edit self, attempt: Attempt, verdict: Verdict) {
  Attempt { turn, ending, earlier_failure, .. } = attempt
  if ending.exit is :code(0) {
    @streak.note(turn.item, earlier_failure, none)
  } else if verdict is :stands and ending.exit is not :stopped | :not_started {
    @streak.note(turn.item, earlier_failure, failures.Readings.new(ending, turn.item))
  }
}

// Puts the item in line if it's to run again. Returns what became of it, in the user's words.
fn Sitting.reschedule(edit self, attempt: Attempt, verdict: Verdict) -> Text {
  item = attempt.turn.item
  if verdict is :excused {
    @schedule.put_back(attempt.turn)
    "excused"
  } else if @add_to_schedule(item, attempt.ending.at, attempt.ended_at) is some(delay) {
    "retry in {delay}"
  } else {
    @journal.ledger.state(item).name
  }
}
