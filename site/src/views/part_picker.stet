import ../passage { Span }
import ../shelf
import ../study { Study }
import ./fade_strip { FadeLegend, FadeStrip }

// The parts are numbered and not quoted, since their first words would be a hint.
pub view PartPicker(id: Str, learning: Study) {
  live parts = learning.passage.parts()

  <aside class="screen-only" aria-label="Parts">
    <div class="parts">
      <Part id={id} label="Whole passage" learning={learning} span={learning.passage.whole()}/>
      for i, span in @parts if @parts.size > 1 key i {
        <Part id={id} label="Part {i + 1}" learning={learning} span={span}/>
      }
    </div>
    <div class="wide-only">
      <FadeLegend memories={learning.memories[learning.chosen.start..learning.chosen.end]}/>
    </div>
  </aside>
}

view Part(id: Str, label: Str, learning: Study, span: Span) {
  <button
    class="plain part"
    aria-pressed={span == learning.chosen}
    on.click={
      shelf.change(id, it => it.choose(span))
      Window.focus("entry")
    }
  >
    <span class="caption">
      <b>{label}</b>" "<small class="muted">"{learning.percent_faded(span)}% faded"</small>
    </span>
    <FadeStrip memories={learning.memories[span.start..span.end]}/>
  </button>
}
