test "the limit on a value's size counts its escapes" {
  (source, size) = each((`"a"`, 3), (`"é"`, 8), ("\"\u{7f}\"", 8), (`["😀"]`, 16))
  expect printable_json(source, size)?.size == size
  expect printable_json(source, size - 1) is none
}
