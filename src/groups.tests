test "a group's name has up to 4 characters, and a heading up to 9" {
  for size in 0..=10 {
    expect is_group_name("A".repeat(size)) == (1 <= size <= 4)
    expect is_heading_name("A".repeat(size)) == (1 <= size <= 9)
  }

  expect is_group_name("AZ09") and is_heading_name("AZ_09") and not is_group_name("A_")
  name = each("a", "A ", "A-", "@", "[", "/", ":")
  expect not is_group_name(name) and not is_heading_name(name)
}
