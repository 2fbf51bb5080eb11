// Shows what fading is like, by playing rounds with the real rules.
import ../memory { Memory }
import ../turn { Turn }
import ../words { Word }
import ./fading_word { FadingWord }

const verse: List<Word> = words.split(
  "Shall I compare thee to a summer’s day?\nThou art more lovely and more temperate:\n"
    + "Rough winds do shake the darling buds of May"
)

const stubborn: List<Text> = ["temperate", "darling"]

pub view FadeDemo() {
  var rounds = 2

  <figure>
    <p class="verse">
      for at, word in verse key at {
        <FadingWord word={word} visible={visible_after(@rounds, at, word.letters)}/>
      }
    </p>
    <input type="range" aria-label="Rounds of practice" min="0" max="6" value={edit @rounds}/>
    <figcaption>"Slide to see it fade. The hard words go last."</figcaption>
  </figure>
}

fn visible_after(rounds: Int, position: Size, letters: Str) -> Text {
  var record = Memory(position)
  for _ in 0..rounds {
    needs_hint = stubborn.has(letters) and record.stage == :initial and record.slips < 2
    played = Turn { help: if needs_hint { :one_letter } else { :unaided }, is_filled: true }
    record = record.after(played.outcome(record.stage))
  }

  Turn {}.visible(record.stage, letters)
}
