// A recital, in which he types the passage with nothing to look at.
import icons { Icon }
import ../passage { Span }
import ../report { Report }
import ../shelf
import ../study { Study }
import ../words
import ./results { Results }

pub view Recite(id: Str, learning: Study, on.drill) {
  var checked: Report? = none

  fn finish(report: Report) {
    @checked = report
    shelf.change(id, it => it.finish_recital(report))
  }

  if @checked is some(report) {
    <Results text={learning.passage} report={report}>
      <button
        on.click={
          @checked = none
          Window.focus("entry")
        }
      >
        "Recite again"
      </button>
      if not report.forks.is_empty() {
        <button class="primary" on.click={on.drill()}>"Drill the joins"</button>
      }
    </Results>
  } else {
    <Draft id={id} learning={learning} on.check={finish(value)}/>
  }
}

const too_long = "That’s far longer than the passage. Cut it down first."

view Draft(id: Str, learning: Study, on.check: Report) {
  // The words that the prompter has given since he last typed.
  var given: Span? = none
  var notice = ""
  live typed_count = words.split(learning.draft).size

  fn submit() {
    report = learning.check_draft() catch _ {
      @notice = too_long
      return
    }

    on.check(report)
  }

  fn prompt() {
    next = learning.next_prompt(@given) catch _ {
      @notice = too_long
      return
    }

    if next is some(span) {
      @given = span
      @notice = "Psst… {learning.passage.quote(span)}"
      shelf.change(id, it => it.prompt(span))
    } else if @given is none {
      @notice = "You’ve reached the end."
    }

    Window.focus("entry")
  }

  <form class="paper" on.submit={submit()}>
    <hgroup>
      <h2>"From memory"</h2>
      <p>
        "Type or dictate it. Punctuation doesn’t count. If you lose your place, carry on from anywhere."
      </p>
    </hgroup>
    <textarea
      id="entry"
      class="verse"
      dir="auto"
      aria-label="Your recital"
      autocomplete="off"
      spellcheck="false"
      value={learning.draft}
      on.input={
        @given = none
        shelf.change(id, it => it.set_draft(value))
      }
    ></textarea>
    <p role="status">{@notice}</p>
    <footer>
      <button class="primary" disabled={@typed_count == 0}>"Check my recital"</button>
      <button type="button" on.click={prompt()}><Icon name={icons.lightbulb}/>"Prompt me"</button>
      <small class="muted end">
        "{@typed_count.with_commas()} of {learning.chosen.size().with_noun("word", "words")}"
      </small>
    </footer>
  </form>
}
