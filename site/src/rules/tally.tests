type Author = left | right | third

fn after(take tally: Tally, authors: [Author]) -> Tally {
  for author in authors { tally.add(author.name) }
  tally
}

test "two gardens that parted lack just each other's changes, however many the other made" (
  shared: List<Author>,
  ours: u8,
  theirs: List<Bool>,
) {
  parting = after(Tally(), shared)
  one = after(parting, List.filled(ours, Author.left))
  other = after(parting, theirs.map(it => if it { Author.right } else { :third }))
  expect one.missing_from(other) == ours and other.missing_from(one) == theirs.size
  expect parting.missing_from(one) == 0
}
