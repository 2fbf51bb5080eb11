// A round of practice, in which he types the words that have faded.
import icons { Icon }
import ../memory { Outcome }
import ../passage { Span }
import ../shelf
import ../study { Study }
import ../typist { Typist }
import ./fading_word { FadingWord }

pub view Practice(id: Str, learning: Study, span: Span) {
  var typist = Typist {}
  live blanks = learning.blanks(span)
  live current: Int? = @blanks.first()

  task follow_the_blank {
    restart on @current

    Window.scroll_into_view("current-blank")
  }

  fn enter(typed: Str, is_final: Bool) {
    var next = @typist
    shelf.change(id, it => next.enter(edit it, span, typed, is_final: is_final))
    @typist = next
  }

  fn hint() {
    at = @current else return
    shelf.change(id, it => it.hint(at))
    clear_field()
  }

  fn clear_field() {
    @typist.clear_field()
    Window.focus("entry")
  }

  fn finish_round() {
    shelf.change(id, it => if it.blanks(span).is_empty() { it.finish_round(span) })
    @typist = Typist {}
    Window.focus("entry")
  }

  <p class="paper verse" id="sheet" dir="auto" role="presentation" on.click={Window.focus("entry")}>
    for at in span.positions() {
      <FadingWord
        word={learning.passage.words[at]}
        visible={learning.visible(at)}
        id={if at == @current { "current-blank" }}
        class="word {learning.outcome(at).name}"
        class.waiting={learning.is_blank(at)}
      />
    }
  </p>
  <form
    class="paper dock screen-only"
    on.submit={
      if @current is none { finish_round() } else { enter("{@typist.text} ", is_final: true) }
    }
  >
    <p role="status" class.danger={@typist.wrong_word is not none}>
      if @typist.wrong_word is some(typed) {
        "It isn’t “{typed}”. Change it, or take a hint."
      } else if @current is none {
        {round_summary(learning, span)}
      } else {
        "{@blanks.size.with_noun("word", "words")} to go. Type just the missing ones, or all of it."
      }
    </p>
    <div class="controls">
      <input
        id="entry"
        aria-label="The missing word"
        aria-invalid={if @typist.wrong_word is not none { "true" }}
        placeholder={if @current is none { "Press Enter" } else { "Missing word" }}
        autocomplete="off"
        autocapitalize="off"
        spellcheck="false"
        value={@typist.text}
        on.input={enter(value, is_final: false)}
        on.keydown.down.prevent={if not event.repeat { hint() }}
        on.keydown.escape={clear_field()}
      />
      <button type="button" disabled={@current is none} on.click={hint()}>
        <Icon name={icons.lightbulb}/>"Hint"
      </button>
      <button
        type="button"
        class="primary"
        disabled={@current is not none}
        on.click={finish_round()}
      >
        "Fade it"
      </button>
    </div>
    <small class="muted wide-only">
      <kbd>"Space"</kbd> " next word " <kbd>"↓"</kbd> " hint " <kbd>"Esc"</kbd> " clear"
    </small>
  </form>
}

fn round_summary(learning: Study, span: Span) -> Text {
  asked: List<Outcome> = span.positions().map(at => learning.outcome(at)).filter(it => it != :read)
  unaided = asked.count(it => it is :cued | :recalled)
  if asked.is_empty() { return "Read it aloud, and then let it fade." }
  if unaided == asked.size { return "{unaided} of {asked.size} on your own. Well done!" }
  "{unaided} of {asked.size} on your own. The rest won’t fade this time."
}
