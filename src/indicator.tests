fn Indicator.weights(edit self, text: Str) -> List<Int?> {
  @decode(:bytes(text.bytes)).map(reading => reading.map(found => Int(found.kg)))
}

test "a line may come in pieces, and end in any of the usual ways" {
  var indicator = Indicator("scale", 9600)
  expect indicator.weights("10\r20\n30\r\n4") == [10, 20, 30]
  expect indicator.weights("0\r") == [40]
  expect indicator.weights("\nOL\r\n") == [none]
}

test "no part of an endless line is taken for a weight" {
  var indicator = Indicator("scale", 9600)
  first = indicator.weights("?".repeat(1000))
  expect first + indicator.weights("500\r\n600\r\n") == [none, 600]
}
