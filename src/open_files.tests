test threads_for {
  0    => Threads { cores: 1, writers: 0 }
  10   => Threads { cores: 1, writers: 1 }
  26   => Threads { cores: 2, writers: 2 }
  1018 => Threads { cores: 162, writers: 8 }
}
