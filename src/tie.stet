// A draft's file has a line that ties it to the text that it began from. Being in the same file,
// the tie is saved, copied and deleted along with the draft.
import sha256
import ./lines
import ./regulation { Regulation }

// `fingerprint` is of the text that the file is tied to, if it has a tie.
pub data Contents { text: List<Text>, fingerprint: Text? }

const marker = "#tied-to "

// With no figures or vowels, a fingerprint is safe from a search and replace in another editor.
const fingerprint_letters = "BCDFGHJKLMNPQRST"

// Returns what to save in a draft's file.
pub fn written(original: [Text], edited: [Text]) -> Text {
  tie = "{marker}{fingerprint(original)} (not part of the text; leave it in)"
  "{tie}\n\n{Regulation.new(edited).laid_out()}"
}

// The tie is the first line that looks like one, since she may have added others above it.
pub fn read(file: Str) -> Contents {
  var text = lines.of_file(file)
  at = text.find_where(line => line.starts_with(marker))
    else return Contents { text, fingerprint: none }
  tie = text.remove(at)
  Contents { text, fingerprint: Text(tie.trim_prefix(marker).cut(' ').0) }
}

// Returns true if a list for this draft could undo changes that others have made to the regulation.
pub fn Contents.is_outdated(self, original: [Text]) -> Bool {
  @text != original and @fingerprint is some(tied) and tied != fingerprint(original)
}

fn fingerprint(text: [Text]) -> Text {
  digest = sha256.sha256(text.join("\n"))
  digest.map(byte => "{Char(fingerprint_letters[byte % 16])}").join("")
}
