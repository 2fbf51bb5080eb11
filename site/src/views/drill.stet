// Practice for the joins where he has gone astray.
import icons { Icon }
import ../fork { Fork }
import ../joins { Answer, Join }
import ../passage { Passage }
import ../shelf
import ../spelling { Spelling }
import ../study { Study }
import ./fork_map { ForkMap, Lead, headline }

pub view Drills(id: Str, learning: Study, on.recite) {
  var current: Fork? = joins.next_to_drill(learning.joins, none)?.fork
  var questions_asked = 0

  fn ask(at: Fork?) {
    @current = at
    @questions_asked += 1
    Window.focus("entry")
  }

  <div class="drills">
    if learning.joins.first_where(it => it.fork == @current) is some(join) {
      <Question
        key={@questions_asked}
        text={learning.passage}
        join={join}
        on.answer={shelf.change(id, it => it.drill(join.fork, value == :right))}
        on.next={ask(joins.next_to_drill(learning.joins, @current)?.fork)}
      />
    } else {
      <NothingToDrill has_joins={not learning.joins.is_empty()} on.recite={on.recite()}/>
    }
    <ul>
      for join in learning.joins {
        <li>
          <button class="plain join" aria-pressed={join.fork == @current} on.click={ask(join.fork)}>
            <JoinSummary text={learning.passage} join={join}/>
          </button>
        </li>
      }
    </ul>
  </div>
}

table reply(answer: Answer) -> Str {
  :right     => "That’s the way."
  :other_way => "That’s the wrong turn again. Look at where they part."
  :wrong     => "Here’s how it goes. Say it aloud once."
}

view Question(text: Passage, join: Join, on.answer: Answer, on.next) {
  // An answer changes the join's question, and this one has to stay until he moves on.
  var asked = join.question(text)
  var typed = ""
  var answered: Answer? = none
  live way = @asked.right_way(text)
  live pasted = Spelling(text.words)
  live missing = @way.words_missing(@pasted, @typed)

  fn answer(result: Answer) {
    @answered = result
    on.answer(result)
  }

  if @answered is some(result) {
    <section class="paper question">
      <h2 role="status" class.success={result == :right}>{reply(result)}</h2>
      <ForkMap text={text} at={@asked} was_taken={result == :other_way}/>
      <div class="row">
        <button class="primary end" autofocus on.click={on.next()}>"Next"</button>
      </div>
    </section>
  } else {
    <form class="paper question" on.submit={answer(joins.judge(@asked, text, @typed))}>
      <h2>"What comes next?"</h2>
      <p class="verse"><Lead text={text} way={@way}/></p>
      <label>
        "Type the next {@way.answer.size().with_noun("word", "words")}"
        <input
          id="entry"
          dir="auto"
          autocomplete="off"
          autocapitalize="off"
          spellcheck="false"
          value={edit @typed}
        />
      </label>
      <div class="row">
        <button class="primary" disabled={@missing > 0}>"Check"</button>
        <button type="button" on.click={answer(:wrong)}>"Show me"</button>
        if @missing > 0 and not @typed.is_blank() {
          <small class="muted">{@missing.with_noun("more word", "more words")}</small>
        }
      </div>
    </form>
  }
}

view JoinSummary(text: Passage, join: Join) {
  <span class="summary">
    <small class="muted">{headline(join.fork.kind(text))}</small>
    <Lead text={text} way={join.fork.right_way(text)}/>
  </span>
  <span class="streak" role="img" aria-label="{join.streak} of {joins.drills_needed} in a row">
    for step in 0..joins.drills_needed { <i class.earned={step < join.streak}></i> }
  </span>
}

view NothingToDrill(has_joins: Bool, on.recite) {
  <section class="paper invitation">
    <Icon name={icons.split}/>
    if has_joins {
      <h2>"Every join is drilled"</h2>
      <p>"Each stays here until you recite straight through it."</p>
    } else {
      <h2>"No joins to drill"</h2>
      <p>
        "When a recital skips a line, or slides into a similar phrase, that spot gets its own practice here."
      </p>
    }
    <button id="entry" class="primary" on.click={on.recite()}>"Recite it"</button>
  </section>
}
