test exit_of {
  :exited(0)          => :code(0)
  :exited(137)        => :code(137)
  :killed(9)          => :signal(9)
  :timed_out          => :timed_out
  :canceled           => :stopped
  :needs_terminal     => :lost
  :too_large          => :lost
  :failed(:busy)      => :lost
  :failed(:canceled)  => :lost
  :failed(:other)     => :lost
  :failed(:too_large) => :too_long
  :failed(:missing)   => :not_started
  :failed(:denied)    => :not_started
  :not_runnable       => :not_started
}
