// The state of the interface, and what the drafter can do to it. There are no ports here.
import ./draft { Draft }
import ./page { Page }

pub type App { pub draft: Draft, pub page: Page = Page.new() }

pub fn App.new(original: [Text], edited: [Text]) -> App {
  App { draft: Draft.new(original, edited) }
}
