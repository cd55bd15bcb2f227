// What a sitting knows about the service behind the user's command.

pub data Check { line: Text, timeout: Duration, interval: Duration }

// It's down, which is an outage, from a failed check until one passes.
pub type Service = unchecked | up | down(next_check: MonotonicTime)

pub type Watch { pub readonly service: Service }

// With no check, the service is always taken to be up.
pub fn Watch.new(has_check: Bool) -> Watch {
  claim result.is_clear() == not has_check

  Watch { service: if has_check { :unchecked } else { :up } }
}

// Whether commands may start.
pub fn Watch.is_clear(self) -> Bool { @service is :up }

// `next_check` is when to try again, if this one failed.
pub fn Watch.end_check(edit self, has_passed: Bool, next_check: MonotonicTime) {
  claim @service == if has_passed { Service.up } else { Service.down(next_check) }

  @service = if has_passed { :up } else { :down(next_check) }
}
