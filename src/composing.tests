// Helpers for the tests that compose a whole list, and choose among its offers.
import random
import ./checked_list { CheckedList, Entry }
import ./choices { Choices, Offer }
import ./compose
import ./lines
import ./reader
import ./regulation { Regulation }

pub fn composed(original: [Text], edited: [Text], chosen: Choices = Choices {}) -> CheckedList {
  compose.compose(original, edited, chosen) else panic("the instructions failed their check")
}

// Returns the instructions for two texts, one to a line, with what's set out after a slash.
pub fn said(original: Str, edited: Str, chosen: Choices = Choices {}) -> List<Text> {
  composed(lines.of(original), lines.of(edited), chosen).entries
    .map(entry => { entry.text().replace("\n    ", " / ") })
}

// The same, once she has chosen separate instructions in place of every run.
pub fn said_separately(original: Str, edited: Str) -> List<Text> {
  var chosen = Choices {}
  for entry in composed(lines.of(original), lines.of(edited)).entries {
    for offer in entry.offers {
      if offer.choice is :omit_separately(_, true) { chosen.make(offer.choice) }
    }
  }

  said(original, edited, chosen)
}

// Follows the English of the instructions, and not the values that it was made from.
pub fn expect_exact(made: CheckedList, original: [Text], edited: [Text]) {
  var text = Regulation.new(original)
  for entry in made.entries { reader.read(entry.text()).apply(edit text) }
  expect text.lines == edited
}

// Takes the first offer, for any instruction, whose label has these words.
pub fn choose(edit chosen: Choices, original: Str, edited: Str, words: Str) {
  offers =
    composed(lines.of(original), lines.of(edited), chosen).entries.flat_map(entry => entry.offers)
  chosen.make(
    offers.first_where(offer => offer.label.contains(words))?.choice else panic("no {words}")
  )
}

// A `method` is any offer but a wording, such as replacing a paragraph whole.
pub type OfferKind = wording | method | either

// Takes one of the entries' offers of this kind at random, and returns it if there was one.
pub fn choose_any(
  edit chosen: Choices,
  entries: [Entry],
  kind: OfferKind,
  edit rng: random.Rng,
) -> Offer? {
  offers = entries
    .flat_map(entry => entry.offers)
    .filter(offer => kind is :either or (offer.choice is :wording(_, _)) == (kind is :wording))
  offer = try rng.choice(offers)
  chosen.make(offer.choice)
  offer
}

// Most offers are wordings, so this gives the methods their own turns.
pub fn mostly_methods(edit rng: random.Rng) -> OfferKind {
  if rng.below(3) == 0 { :wording } else { :method }
}
