type Author = left | right | third

fn after(take counts: ChangeCounts, authors: [Author]) -> ChangeCounts {
  for author in authors { counts.add(author.name) }
  counts
}

test "two gardens that parted lack just each other's changes, however many the other made" (
  shared: List<Author>,
  ours: u8,
  theirs: List<Bool>,
) {
  parting = after(ChangeCounts(), shared)
  one = after(parting, List.filled(ours, Author.left))
  other = after(parting, theirs.map(it => if it { Author.right } else { :third }))
  expect one.missing_from(other) == ours and other.missing_from(one) == theirs.size
  expect parting.missing_from(one) == 0
}
