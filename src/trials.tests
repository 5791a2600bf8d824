fn spacings_in(text: Str) -> List<Length>? { Spacings.read(text)?.list() }

test spacings_in {
  "44:50:2"          => [44, 46, 48, 50]
  "44:49.999:2"      => [44, 46, 48]
  "0.1:0.3:0.1"      => [0.1, 0.2, 0.3]  // As floats, the third is a little over 0.3.
  "30:30:1000000"    => [30]
  "30:29.999:1"      => none
  "0:30:1"           => none
  "-10:30:1"         => none
  "20:30:0"          => none
  "20:30:-1"         => none
  "20:30:0.0005"     => none
  "20:1000000.001:1" => none
  "20:30"            => none
  "20:30:1:"         => none
  "20::1"            => none
  ""                 => none
}

test "a billion spacings are counted without being listed" {
  expect Spacings.read("0.001:1000000:0.001")?.count() == 1_000_000_000
}

fn tilts_in(text: Str) -> List<Tilt>? { Tilts.read(text)?.list.map(tilt => tilt.degrees) }

expect tilts_in("7.5,-5,0") == [7.5, -5.0, 0.0]
expect tilts_in("180,-180") == [180.0, -180.0]

test tilts_in {
  "180.001"  => none
  "-180.001" => none
  "5,1,5.0"  => none
  "0,1,-0"   => none
  "nan"      => none
  "5,"       => none
  "0, 5"     => none
  ""         => none
}

test "tilts keep their spelling" {
  expect Tilts.read("7.50,+5,-0,1e1")?.text() == "7.50,+5,-0,1e1"
}
