test "the items that pass come first, in order" (numbers: List<u8>) {
  var sieved = copy numbers
  count = keep_if(edit sieved, number => number % 3 == 0)
  expect sieved[..count] == numbers.filter(number => number % 3 == 0)
}
