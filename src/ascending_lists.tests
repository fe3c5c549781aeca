test "a number is found at any distance along a long list" {
  evens = List.filled_by(70, at => Size(2 * at))
  for number in 0..150 {
    expect intersection([number], evens).size == Int(number % 2 == 0 and number < 140)
  }
}
