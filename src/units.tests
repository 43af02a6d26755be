test parse_minutes {
  "0m"      => 0
  "1d2h30m" => 1590
  "1.5h"    => 90
  "3650d"   => horizon
  "3651d"   => none
  "90s"     => none
  "-1h"     => none
  "soon"    => none
}

test parse_bytes {
  "1B"    => 1
  "2.5GB" => 2_500_000_000
  "1KiB"  => 1024
  "0B"    => none
  "2PB"   => none
}

test parse_rate {
  "0B/s"    => 0
  "250kB/s" => 250_000
  "2Mb/s"   => none
  "11GB/s"  => none
  "1MB"     => none
}

test parse_percent {
  "0%"   => 0
  "100%" => 100
  "101%" => none
  "5"    => none
}

test show_time {
  0    => "0d 00:00"
  1590 => "1d 02:30"
}

test show_length {
  0    => "0m"
  120  => "2h"
  1441 => "1d1m"
}

test show_bytes {
  0             => "0 B"
  999           => "999 B"
  1000          => "1.0 kB"
  999_999       => "999.9 kB"
  2_500_000_000 => "2.5 GB"
}

test show_rate {
  999            => "999 B/s"
  1000           => "1.0 kB/s"
  1_050_000      => "1.05 MB/s"
  10_000_000_000 => "10.0 GB/s"
}
