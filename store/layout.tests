test "the last page ends with the sequence" {
  layout = Layout(10, 4)
  expect layout.page_count == 3 and layout.first_term(2) == 8 and layout.end_term(2) == 10
}
