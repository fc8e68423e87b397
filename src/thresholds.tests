fn min_count_for(text: Str, total: u32) -> Int? { Support.read(text)?.min_count(total) }

test min_count_for {
  "500", 10             => 500
  "7%", 100             => 7
  "7%", 101             => 8
  "0.1%", 100_000_000   => 100_000
  "100%", 4_294_967_295 => 4_294_967_295
  "0%", 100             => 1
  "50%", 0              => 1
  "0", 100              => none
  "0.5", 100            => none
  "-1%", 100            => none
  "100.1%", 100         => none
  "0.000000001%", 100   => none
}

test section_min_count {
  none, 0                 => 10
  none, 200               => 10
  none, 201               => 11
  Support.read("5%"), 21  => 2
  Support.read("60%"), 0  => 1
  Support.read("3"), 1000 => 3
}
