// What the researcher has still to be told about saved work that couldn't be read.
import codec
import json { Json }
import sha256

// Texts are known here by their digests, so that this takes little of the browser's room.
// `replaced` is the one that's in the notebook's place, if the examples have stood in for it.
pub data Notice {
  dismissed: List<Text> = [],
  replaced: Text? = none,
  mentions_examples: Bool = false,
}

pub Notice is Json

fn digest(text: Str) -> Text { codec.hex(sha256.sha256(text)) }

// A text is offered unless it's known to be dismissed, so a notice that's lost errs toward telling.
pub fn Notice.offers(self, text: Str) -> Bool { not @dismissed.has(digest(text)) }

// The examples are standing in for `text`. A dismissal only counts if it has been there ever since.
pub fn Notice.with_examples_for(self, text: Str) -> Notice {
  claim if @replaced == digest(text) {
    result == self
  } else {
    result.offers(text) and result.mentions_examples and result.replaced == digest(text)
  }

  // Nothing else is dismissed on the way.
  claim every other in result.dismissed { @dismissed.has(other) }

  replaced = digest(text)
  if @replaced == replaced { return self }
  Notice { dismissed: @dismissed.filter(it => it != replaced), replaced, mentions_examples: true }
}

pub fn Notice.dismissing(self, texts: [Text]) -> Notice {
  claim every text in texts { not result.offers(text) }
  claim every other in result.dismissed {
    @dismissed.has(other) or any text in texts { other == digest(text) }
  }

  Notice { ..self, dismissed: @dismissed + texts.map(it => digest(it)), mentions_examples: false }
}
