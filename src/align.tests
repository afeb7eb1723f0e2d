fn pairs(before: [Text], after: [Text]) -> List<(Size, Size)> {
  rows(before, after).filter_map(row => (try row.before, try row.after))
}

test "a renumbered paragraph is paired by its words, even if a few of them changed" {
  before: List<Text> = ["1. Keep the dog on a lead.", "2. Pay the fee by June."]
  after: List<Text> = ["1. Definitions.", "2. Keep the dog on a lead.", "3. Pay the fee by July."]
  expect pairs(before, after) == [(0, 1), (1, 2)]
}

test "alike words count for more than equal numbers" {
  before: List<Text> = ["5. A keeper who fails to pay offends.", "6. Publish the report."]
  after: List<Text> = [
    "5. A warden may enter.",
    "6. A keeper who refuses to pay offends.",
    "7. Fees.",
  ]
  expect pairs(before, after).has((0, 1))
}

test "a rewritten paragraph is paired by its number, and an unrelated one isn't paired" {
  expect pairs(["1. Bark.", "2. Sit."], ["2. Stay here.", "3. Fetch."]) == [(1, 0)]
  expect pairs(["Fees"], ["Offences"]).is_empty()
}

test "a long run of changed paragraphs is paired by number" {
  before = List.filled_by(300, n => "{n + 1}. Old words.")
  after = List.filled_by(299, n => "{n + 2}. New words.")
  expect pairs(before, after) == List.filled_by<(Size, Size)>(299, n => (n + 1, n))
}

test "every line of both texts has one row, in order" (olds: List<u8>, news: List<u8>) {
  before = olds.map(n => "{n % 4}. a{n % 3} b{n % 5}")
  after = news.map(n => "{n % 4}. a{n % 3} b{n % 5}")
  found = rows(before, after)
  expect found.filter_map(row => row.before) == List.filled_by<Size>(before.size, n => n)
  expect found.filter_map(row => row.after) == List.filled_by<Size>(after.size, n => n)
  expect found.all(row => row.before is not none or row.after is not none)
}
