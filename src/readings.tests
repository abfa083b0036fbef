test "a gross weight is read, with or without its status" {
  expect parse("ST,GS,+0012340kg") == Reading { kg: 12_340 }
  expect parse("US,GS,+  12340 kg\r") == Reading { kg: 12_340, is_moving: true }
  expect parse("ST,GS,-     20kg") == Reading { kg: -20 }
  expect parse(" 12340") == Reading { kg: 12_340 }
}

test "anything else isn't a reading" {
  line = each(
    "",
    "kg",
    "OL,GS,+9999999kg",
    "ST,NT,+0012340kg",
    "ST,GS,+0012340lb",
    "ST,GS,+0012.34kg",
    "GS,+0012340kg",
    "12,340",
    "12 340",
    "-+20",
    "10000000",
    "99999999999999999999999",
  )
  expect parse(line) is none
}

test "every weight reads back" (kg: Kilograms) {
  expect parse("{kg}") == Reading { kg }
  expect parse("ST,GS,{kg}kg") == Reading { kg }
}

test "noise in front of a line spoils it" (noise: List<u8>) {
  expect parse(concat([noise, "?ST,GS,+0012340kg"])) is none
}
