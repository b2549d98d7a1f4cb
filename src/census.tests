test "the census counts its own lines" {
  body = ["0000", "0001", "0200", "0200", "0990"].map(text => Code.read(text) else panic("a code"))
  expect census_of(body).map(line => line.text().utf8_lossy()) == [
    "|9001|0|",
    "|9900|0000|1|",
    "|9900|0001|1|",
    "|9900|0200|2|",
    "|9900|0990|1|",
    "|9900|9001|1|",
    "|9900|9900|8|",
    "|9900|9990|1|",
    "|9900|9999|1|",
    "|9990|11|",
    "|9999|16|",
  ]
}
