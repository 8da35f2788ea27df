test "a star's name matches whatever its case and spacing" {
  expect star_key(each("SS Cyg", " ss  CYG ", "SSCyg", "SS\u{a0}Cyg")) == "sscyg"
  expect star_key("RS Cyg") != star_key("SS Cyg")
  expect Star.of(each("", " ", "\u{a0}")) is none
}
