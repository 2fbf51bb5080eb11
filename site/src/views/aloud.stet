// A run aloud, in which he says each line with nothing to type, and marks himself.
import icons { Icon }
import page
import ../passage { Passage }
import ../run { Run, Step }
import ../shelf
import ../stopwatch { stopwatch }
import ../study { Study }
import ./results { Results }
import ./staged { Staged }

pub view Aloud(id: Str, learning: Study, is_covered: Bool, on.drill) {
  var ended: Run? = none
  live status = learning.aloud?.line().status
  live lines_seen = learning.aloud?.lines.count(it => it.status != :hidden) else 0
  live watch = stopwatch(id, @lines_seen, @status == :hidden and not is_covered)

  task follow_the_line {
    restart on learning.aloud?.place, @status

    Window.scroll_into_view("line")
  }

  fn start() {
    @ended = none
    @watch.reset()
    shelf.change(id, it => it.start_run())
  }

  fn advance(step: Step) {
    var over: Run? = none
    shelf.change(id, it => over = it.advance_run(step))
    @ended = over

    // The results take the focus, and a word keeps it so that he can go on to the next.
    if over is none and step is not :tap(_) { Window.focus("entry") }
  }

  <div class="aloud stack">
    if learning.aloud is some(going) {
      <CurrentLine
        text={learning.passage}
        going={going}
        on.step={advance(value)}
        on.finish={advance(:finish(@watch.reading()))}
      />
    } else {
      if @ended is some(over) {
        <RunResults text={learning.passage} over={over} on.drill={on.drill()}/>
      } else {
        <section class="paper invitation">
          <Icon name={icons.speech}/>
          <h2>"Say it aloud"</h2>
          <p>"Say each line from memory, then see it and mark yourself. There’s no microphone."</p>
        </section>
      }
      <p class="note muted">
        "The page has only your word for it, so a run takes a word as far as blank. "
        "Only typing makes it “by heart”."
      </p>
    }
    // One button does all three jobs, so that it keeps its place and the focus.
    <div class="paper dock screen-only">
      <button
        id="entry"
        class="primary"
        on.click={match @status {
          none => start()
          some(:hidden) => advance(:show(@watch.reading()))
          else => advance(:next)
        }}
      >
        match @status {
          none => "Start"
          some(:hidden) => "Show the line"
          else => "Next"
        }
      </button>
      if learning.aloud is some(going) {
        if @status == :hidden {
          <button disabled={going.given() == going.line().span} on.click={advance(:prompt)}>
            <Icon name={icons.lightbulb}/>"Prompt me"
          </button>
          <small class="muted wide-only end"><kbd>"Space"</kbd> " show"</small>
        } else {
          <button on.click={advance(:skip)}>"I skipped it"</button>
          <small class="muted wide-only end">
            <kbd>"Space"</kbd> " next " <kbd>"⇧ Tab"</kbd> " words " <kbd>"Enter"</kbd> " mark"
          </small>
        }
      } else if learning.full_run_time is some(time) {
        <span class="muted">"Last full run " <b>{clock_face(time)}</b></span>
      }
    </div>
  </div>
}

// Space presses the main button, unless he has tabbed to another, such as "I skipped it".
pub fn hear_key(press: KeyEvent) {
  if press.key != " " or press.ctrl or press.alt or press.meta { return }
  if page.exists("button:focus:not(#entry):not(.word):not([role=tab])") { return }
  press.prevent_default()
  if not press.repeat { Window.click_match("#entry", 0) }
}

view CurrentLine(text: Passage, going: Run, on.step: Step, on.finish) {
  line = going.line()

  <section class="paper stack current">
    <header class="row">
      <h2>"Line {(going.place + 1).with_commas()} of {going.lines.size.with_commas()}"</h2>
      <div class="row">
        <button class="small" disabled={going.place == 0} on.click={on.step(:previous)}>
          "Previous line"
        </button>
        <button class="small" on.click={on.finish()}>"Finish here"</button>
      </div>
    </header>
    if going.cue() is some(cue) {
      <p class="verse muted cue" dir="auto"><Staged text={text.text(cue)}/></p>
    }
    <div id="line" class="stack" aria-live="polite">
      if line.status == :hidden {
        <p class="verse unseen" dir="auto">{text.quote(going.given())}</p>
      } else {
        <p class="verse words" class.skipped={line.status == :skipped} dir="auto">
          for at in line.span.positions() {
            word = text.words[at]
            <span>
              <Staged text={word.before}/>
              <button
                class="plain word"
                class.prompted={going.prompted.has(at)}
                aria-pressed={going.tapped.has(at)}
                on.click={on.step(:tap(at))}
              >
                {word.letters}
              </button>
              <Staged text={word.after}/>
            </span>
          }
        </p>
      }
      <p class="muted advice">
        match line.status {
          :hidden => "Say the line aloud, and then show it."
          :shown | :said => "Tap any words that you got wrong."
          :skipped => "You marked this line as skipped. “Next” counts it as said."
        }
      </p>
    </div>
  </section>
}

view RunResults(text: Passage, over: Run, on.drill) {
  live report = over.report(text)
  live hesitations = over.hesitations()
  untried = over.lines.count(it => not it.is_marked())

  if untried == over.lines.size {
    <h2 tabindex="-1" autofocus>"You didn’t mark any lines"</h2>
    <Total time={over.time()}/>
  } else {
    <Results text={text} report={@report}>
      <Total time={over.time()}/>
      if not @report.forks.is_empty() {
        <button on.click={on.drill()}>"Drill the joins"</button>
      }
    </Results>
    if untried > 0 {
      <p class="note muted">"You left {untried.with_noun("line", "lines")} untried."</p>
    }
  }
  if not @hesitations.is_empty() {
    <section class="paper stack">
      <h3>"You hesitated here"</h3>
      <ul class="hesitations">
        for line in @hesitations key line.span.start {
          <li>
            <span class="verse" dir="auto"><Staged text={text.text(line.span)}/></span>
            " " <small class="muted">{clock_face(line.time)}</small>
          </li>
        }
      </ul>
    </section>
  }
}

view Total(time: Duration) {
  <p class="total muted">"Your time " <b>{clock_face(time)}</b></p>
}

fn clock_face(time: Duration) -> Text {
  "{time.seconds() / 60}:{(time.seconds() % 60).zero_pad(2)}"
}
