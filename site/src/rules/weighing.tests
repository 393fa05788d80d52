test "a count is a whole number, and may be zero" {
  expect read_count(" 42 ") == 42 and read_count("0") == 0
  expect read_count(
    each("", "-1", "4.5", "4 2", "ten", "99999999999999999999")
  ) fails Mistake.not_a_count
}

test "a weight is read with a point or a comma" {
  expect Scale.hundredths.read(each("12.3", "12.30", " 12,30 ", "12.300")) == 12.3
  expect Scale.thousandths.read("0.007") == 0.007
}

test "on a three-place scale a comma is a decimal point, whatever follows it" (weight: Weight) {
  expect Scale.thousandths.read("{weight}".replace(".", ",")) == weight
  expect Scale.thousandths.read("12,345") == 12.345 and Scale.thousandths.read("0,123") == 0.123
  expect Scale.five_thousandths.read("12,345") == 12.345
  expect Scale.five_thousandths.read("12,346") fails Mistake.between_steps(:five_thousandths)
}

test "on a two-place scale a comma before exactly three digits is refused" {
  expect Scale.hundredths.read("5,12") == 5.12
  expect Scale.hundredths.read(each("12,340", "1,234")) fails Mistake.not_a_weight
}

test "a weight with two separators is refused on every scale" {
  scale = Scale.all[each(0..Scale.all.size)]
  typed = each("1,234.500", "1.234,500", "1,234,500", "1,,5", "1,.50", "1,5,", ",1,5")
  expect scale.read(typed) fails Mistake.not_a_weight
}

test "what isn't plainly a weight is refused" {
  typed = each("", "-0.01", "1.2.3", "1e3", "0.0004", "10000001")
  expect Scale.thousandths.read(typed) fails Mistake.not_a_weight
}

test "a weight that the scale couldn't have shown is refused" {
  expect Scale.hundredths.read("12.345") fails Mistake.between_steps(:hundredths)
  expect Scale.five_thousandths.read("12.346") fails Mistake.between_steps(:five_thousandths)
  expect Scale.five_thousandths.read("12.345") == 12.345
}

test "a weight is shown with its scale's digits" {
  expect Weighing { stones: 1, weight: 10, scale: :hundredths }.text() == "1 stone · 10.00 ct"
  expect Weighing { stones: 2, weight: 0.5, scale: :thousandths }.text() == "2 stones · 0.500 ct"
}

test "showing a weight loses nothing" (scale: Scale, weight: Weight) {
  expect Scale.thousandths.read(scale.show(weight)) == weight
}
