test "a name counts as a sheet's just if some run would write it" {
  var written = Set<Text>()
  for count in [1, 99, 999] {
    for index in 0..count { written.add(sheet_name(index, count)) }
  }

  for number in 0..1000 {
    for prefix in ["", "+", "-"] {
      for width in 1..=3 {
        name = "template-{prefix}{number.zero_pad(width)}.svg"
        expect is_output(name) == written.has(name)
      }
    }
  }
}
