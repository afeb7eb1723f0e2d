// Pairs the items of two lists without changing their order.
import diff

// Returns the positions of items that are equal. It's quick, however long the lists are.
pub fn equal(before: [Text], after: [Text]) -> List<(Size, Size)> {
  diff.items(before, after).filter_map(item => if item is :same(i, j) { (i, j) } else { none })
}

// Returns the pairs of positions whose scores add up to the most, leaving out those that score 0.
// It scores every pair.
pub fn best(
  before_size: Size,
  after_size: Size,
  score: fn(Size, Size) -> Int,
) -> List<(Size, Size)> {
  // totals[i][j] is the greatest total for the items from i and j on.
  var totals = List.filled(before_size + 1, List.filled(after_size + 1, 0))
  for i in reverse 0..before_size {
    for j in reverse 0..after_size {
      totals[i][j] =
        max(score(i, j) + totals[i + 1][j + 1], max(totals[i + 1][j], totals[i][j + 1]))
    }
  }

  var pairs = List<(Size, Size)>(), i: Size = 0, j: Size = 0
  while i < before_size and j < after_size {
    if totals[i][j] == totals[i + 1][j] {
      i += 1
    } else if totals[i][j] == totals[i][j + 1] {
      j += 1
    } else {
      pairs.push((i, j))
      (i, j) = (i + 1, j + 1)
    }
  }

  pairs
}
