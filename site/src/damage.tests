// Saved logbooks in which one night's entry has been spoiled, for the other tests.
import json
import random
import ./logbook { Entry }
import ./night { Night }

// What may turn up in place of some of an entry. Much of it leaves a text that isn't JSON at all.
pub const blots: List<Text> = ["", `"`, `{`, `}`, `}}`, `[`, `]`, `,`, `:`, `\`, `-`, `x`, `"yes"`]

// Writes an entry under its night's name, as the page saves it.
pub fn written(night: Night, entry: Entry) -> Text { "\"{night.slug()}\":{json.encode(entry)}" }

pub fn bound(entries: [Text]) -> Text { `{"entries":{` + entries.join(",") + `},"last_opened":""}` }

// Returns a logbook's text, with a blot over a random stretch of one night's entry.
pub fn spoiled(entries: [(Night, Entry)], victim: Night, seed: u32) -> Text {
  var rng = random.new(seed), texts = List<Text>()
  for (night, entry) in entries {
    text = written(night, entry)
    from = rng.below(text.size)
    to = from + rng.below(if rng.chance(0.5) { 2 } else { text.size - from + 1 })
    blot = blots[rng.below(blots.size)]
    texts.push(if night == victim { text[..from] + blot + text[to..] } else { text })
  }

  bound(texts)
}
