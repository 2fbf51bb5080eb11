// How a recital went.
import ../passage { Passage }
import ../report { Report, Verdict }
import ../words { Word }
import ./fork_map { ForkMap, headline }
import ./staged { Staged }

pub view Results(text: Passage, heard: Report, prompted: [Int], children: view()) {
  right = heard.count(it => it == :right)

  // He may have typed a prompt as another copy of its word, and it's still one prompt.
  given =
    max(prompted.count(at => heard.span.has(at)), heard.copied.count(at => heard.span.has(at)))
  faults = [
    (heard.count(it => it is :wrong(_)), Fault.wrong),
    (heard.count(it => it == :dropped), Fault.dropped),
    (heard.count(it => it == :skipped), Fault.skipped),
    (heard.extras.values().sum(it => it.size), Fault.extra),
    (given, Fault.prompted),
  ].filter(it => it.0 > 0)

  <div class="stack">
    <header class="row">
      <div class="score">
        <h2 tabindex="-1" autofocus>
          if faults.is_empty() and heard.forks.is_empty() {
            "Word perfect!"
          } else {
            "{right.with_commas()} of {heard.span.size().with_noun("word", "words")} right"
          }
        </h2>
        <ul class="row faults">
          for (count, fault) in faults key fault {
            <li>"{count} " <span class="{fault.name}">{fault.name}</span></li>
          }
        </ul>
      </div>
      children()
    </header>
    for i, found in heard.forks key i {
      <section class="paper stack">
        <h3>{headline(found.kind(text))}</h3>
        <ForkMap text={text} at={found}/>
      </section>
    }
    <p class="paper verse" id="marked" dir="auto">
      for at in heard.span.positions() {
        <Extras heard={heard} place={at}/>
        <MarkedWord
          word={text.words[at]}
          verdict={heard.verdicts[at]}
          was_prompted={prompted.has(at) or heard.copied.has(at)}
        />
      }
      <Extras heard={heard} place={heard.span.end}/>
    </p>
  </div>
}

type Fault = wrong | dropped | skipped | extra | prompted

table fault_of(verdict: Verdict, was_prompted: Bool) -> Fault? {
  :wrong(_) | _     => :wrong
  :dropped  | _     => :dropped
  :skipped  | _     => :skipped
  :right    | true  => :prompted
  :right    | false => none
}

view MarkedWord(word: Word, verdict: Verdict, was_prompted: Bool) {
  if word.before.has('[') { <Staged text={word.before}/> } else { {word.before} }
  if verdict is :wrong(instead) and not instead.is_empty() { <del class="instead">{instead}</del> }
  if fault_of(verdict, was_prompted) is some(fault) {
    <mark class="{fault.name}" title={fault.name}>{word.letters}</mark>
  } else {
    {word.letters}
  }
  if word.after.has('[') { <Staged text={word.after}/> } else { {word.after} }
}

view Extras(heard: Report, place: Int) {
  if heard.extras.get(place) is some(added) { <del class="extra">{added.join(" ")}</del> }
}
