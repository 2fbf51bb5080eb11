// How a recital went.
import ../passage { Passage }
import ../report { Report, Verdict }
import ../words { Word }
import ./fork_map { ForkMap, headline }
import ./staged { Staged }

pub view Results(text: Passage, report: Report, children: view()) {
  right = report.count(it => it == :right)
  faults = [
    (report.count(it => it is :wrong(_)), Fault.wrong),
    (report.count(it => it == :dropped), Fault.dropped),
    (report.count(it => it == :skipped), Fault.skipped),
    (report.extras.values().sum(it => it.size), Fault.extra),
    (report.prompted.count_in(report.span), Fault.prompted),
  ].filter(it => it.0 > 0)

  <div class="stack">
    <header class="row">
      <div class="score">
        <h2 tabindex="-1" autofocus>
          if faults.is_empty() and report.forks.is_empty() {
            "Word perfect!"
          } else {
            "{right.with_commas()} of {report.span.size().with_noun("word", "words")} right"
          }
        </h2>
        <ul class="row faults">
          for (count, fault) in faults key fault {
            <li>"{count} " <span class="{fault.name}">{fault.name}</span></li>
          }
        </ul>
      </div>
      children()
    </header>
    for i, found in report.forks key i {
      <section class="paper stack">
        <h3>{headline(found.kind(text))}</h3>
        <ForkMap text={text} at={found}/>
      </section>
    }
    <p class="paper verse" id="marked" dir="auto">
      for at in report.span.positions() {
        <Extras report={report} place={at}/>
        <MarkedWord
          word={text.words[at]}
          verdict={report.verdicts[at]}
          was_prompted={report.prompted.has(at)}
        />
      }
      <Extras report={report} place={report.span.end}/>
    </p>
  </div>
}

type Fault = wrong | dropped | skipped | extra | prompted

table fault_of(verdict: Verdict, was_prompted: Bool) -> Fault? {
  :wrong(_) | _     => :wrong
  :dropped  | _     => :dropped
  :skipped  | _     => :skipped
  :right    | true  => :prompted
  :right    | false => none
}

view MarkedWord(word: Word, verdict: Verdict, was_prompted: Bool) {
  if word.before.has('[') { <Staged text={word.before}/> } else { {word.before} }
  if verdict is :wrong(instead) and not instead.is_empty() { <del class="instead">{instead}</del> }
  if fault_of(verdict, was_prompted) is some(fault) {
    <mark class="{fault.name}" title={fault.name}>{word.letters}</mark>
  } else {
    {word.letters}
  }
  if word.after.has('[') { <Staged text={word.after}/> } else { {word.after} }
}

view Extras(report: Report, place: Int) {
  if report.extras.get(place) is some(added) { <del class="extra">{added.join(" ")}</del> }
}
