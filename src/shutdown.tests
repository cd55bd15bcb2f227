fn reported(first: Stop, second: Stop) -> Stop? {
  now = Clock.monotonic()
  var shutdown = Shutdown.new(now + 1h, 30s)
  shutdown.stop_for(first, now)
  shutdown.stop_for(second, now)
  shutdown.reason
}

test reported {
  :halted, :cannot_record(:busy)        => :halted
  :halted, :output_closed               => :output_closed
  :output_closed, :halted               => :output_closed
  :output_closed, :cannot_record(:busy) => :output_closed
  :cannot_record(:busy), :output_closed => :cannot_record(:busy)
  :output_closed, :signaled(:hup)       => :signaled(:hup)
  :signaled(:hup), :output_closed       => :signaled(:hup)
  :signaled(:hup), :signaled(:term)     => :signaled(:hup)
  :signaled(:hup), :signaled(:int)      => :signaled(:int)
}

test "a halt holds only a check to the grace, and a closed output then holds commands to it" {
  now = Clock.monotonic()
  var shutdown = Shutdown.new(now + 1h, 30s)
  shutdown.stop_for(:halted, now)
  expect shutdown.check_cutoff == now + 30s and shutdown.cutoff == now + 1h + 30s
  shutdown.stop_for(:output_closed, now + 10s)
  expect shutdown.check_cutoff == now + 30s and shutdown.cutoff == now + 40s
}
