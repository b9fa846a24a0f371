test "each value is half of the one before it" {
  expect Value.all.map(value => 16 * Length { value }.ticks() / Value.whole.ticks)
    == [16, 8, 4, 2, 1]
}

test "a dot is exactly half as long again, and a triplet two thirds as long" {
  value = each(Value.all)
  plain = Length { value }.ticks()
  expect 2 * Length { value, form: :dotted }.ticks() == 3 * plain
  expect 3 * Length { value, form: :triplet }.ticks() == 2 * plain
}

test "every length reads back from its text" {
  length = Length { value: each(Value.all), form: each(Form.all) }
  expect Length.read("{length}") == length
}
