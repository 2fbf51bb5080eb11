// The card that he takes with him.
import icons { Icon }
import unicode
import widgets/toasts
import ../card { Card }
import ../passage { Passage, Span }
import ../study { Study }
import ./staged { Staged }

pub view PromptCard(learning: Study, on.recite) {
  live made = Card(learning)
  live prompts = @made.prompts()
  live untested = learning.memories.count(it => it.is_untested())

  action copy_card() {
    skip if running

    is_copied = await Clipboard.write(as_text(learning, @made))
    toasts.show(if is_copied { "The card is copied." } else { "This browser wouldn’t copy it." })
  }

  <div class="table-top">
    if @prompts.is_empty() {
      <section class="paper invitation">
        <Icon name={icons.sticky_note}/>
        <h2>
          if @untested == 0 { "You don’t need a card" } else { "Nothing on your card yet" }
        </h2>
        <p>
          "A word or a join goes on it when it trips you up, and comes off when you get it from memory."
        </p>
      </section>
    } else {
      <article class="index-card light" dir="auto">
        <h2>{learning.title}</h2>
        <ul>
          for span in @prompts key span.start {
            <Prompt text={learning.passage} made={@made} span={span}/>
          }
        </ul>
      </article>
      <div class="row screen-only">
        <button class="primary" on.click={Window.print()}>
          <Icon name={icons.printer}/>"Print"
        </button>
        <button on.click={copy_card()}><Icon name={icons.clipboard}/>"Copy as text"</button>
      </div>
    }
    if @made.left_off > 0 {
      <p class="note screen-only">
        "To stay small, the card leaves off {@made.left_off.with_noun("trouble spot", "trouble spots")}."
      </p>
    }
    if @untested > 0 {
      <p class="note screen-only">
        "You haven’t yet tried {@untested.with_noun("word", "words")} from memory. "
        <button class="link" on.click={on.recite()}>"Recite it"</button>
      </p>
    }
  </div>
}

view Prompt(text: Passage, made: Card, span: Span) {
  <li>
    {ellipsis(text, span.start)}
    for i, piece in made.pieces_in(span) key i {
      if made.is_stressed(piece) { <b>{piece.text}</b> } else { <Staged text={piece.text}/> }
    }
    {ellipsis(text, span.end)}
  </li>
}

// Shows that a prompt begins or ends in the middle of a line.
fn ellipsis(text: Passage, place: Int) -> Str {
  if place == text.size() or text.line_around(place).start == place { "" } else { "… " }
}

// Plain text has no bold, so the words that he needs are in capitals.
fn as_text(learning: Study, made: Card) -> Text {
  text = learning.passage
  var lines: List<Text> = [learning.title]
  for span in made.prompts() {
    var line = "• {ellipsis(text, span.start)}"
    for piece in made.pieces_in(span) {
      line.add(if made.is_stressed(piece) { unicode.upper(piece.text) } else { piece.text })
    }

    line.add(ellipsis(text, span.end))
    lines.push(line.words().list().join(" "))
  }

  lines.join("\n")
}
