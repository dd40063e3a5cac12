test nearest_thousandths {
  "24.0765"                    => 24_077
  "-2.0005"                    => -2001
  "-2.00049999999999999999999" => -2000
  "0.30000000000000004"        => 300
  "999.9995"                   => 1_000_000
  "+.0005"                     => 1
  "-0.0004"                    => 0
  "5."                         => 5000
  "000000000000000000000012"   => 12_000
  "1.5E+2"                     => 150_000
  "5e-4"                       => 1
  "0e30"                       => 0
  "9e-5"                       => 0
  "5.55e-99999999999999999999" => 0
  "1e99999999999999999999"     => none
  "9223372036854775.8075"      => none
  ""                           => none
  "-."                         => none
  "1,5"                        => none
}
