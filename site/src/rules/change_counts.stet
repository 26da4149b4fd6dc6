// How many of each window's changes a garden has in it. A browser can't stop one window from saving
// over another, so this is how the other finds out.
import json { Json }

pub type ChangeCounts { counts: Map<Text, Size> = Map() }

pub ChangeCounts is Json

pub fn ChangeCounts.new() -> ChangeCounts { ChangeCounts {} }

fn ChangeCounts.of(self, author: Str) -> Size { @counts.get(author) else 0 }

pub fn ChangeCounts.add(edit self, author: Str) {
  // A garden that was saved without this change is found to lack it.
  claim @missing_from(old self) > 0
  claim (old self).missing_from(self) == 0

  @counts[author] = @of(author) + 1
}

// How many of these changes the other doesn't have.
pub fn ChangeCounts.missing_from(self, other: ChangeCounts) -> Int {
  claim result >= 0
  claim (result == 0) == every author, count in @counts { other.of(author) >= count }

  var missing = 0
  for author, count in @counts { missing += max(Int(count) - other.of(author), 0) }
  missing
}
