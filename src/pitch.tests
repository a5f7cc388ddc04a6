fn hertz(word: Str) -> Text? { parse(word, 440.0).map(pitch => pitch.to_fixed(2)) }

test "notes have their usual frequencies" {
  expect hertz("A4") == "440.00"
  expect hertz("C2") == "65.41"
  expect hertz("c3") == "130.81"
  expect hertz("F#2") == "92.50"
  expect hertz("Bb2") == "116.54"
  expect hertz("bb2") == "116.54"
  expect hertz("Cb3") == hertz("B2")
  expect hertz("A4+50") == "452.89"
  expect hertz("A4-100") == hertz("Ab4")
  expect hertz("130.8") == "130.80"
  expect parse("A2", 442.0) == 110.5
}

test "anything else is refused" {
  word =
    each("", "C", "C#", "H2", " 2", "C31", "C3+", "C3+101", "C3é", "é", "0", "-5", "nan", "inf")
  expect parse(word, 440.0) is none
}

expect cents(880.0, 440.0) == 1200.0
expect name(130.81, 440.0) == "C3"
expect name(435.0, 440.0) == "A4-20"
expect name(1308.13, 440.0) == "E6-14"

test "a pitch's name reads back to within half a cent" (tenths: u16) {
  pitch = 20.0 + F64(tenths) / 10.0
  expect parse(name(pitch, 442.0), 442.0) is some(back) and cents(back, pitch).abs() <= 0.5001
}
