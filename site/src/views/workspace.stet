import icons { Icon }
import widgets/tabs
import ../study { Study }
import ./aloud { Aloud }
import ./drill { Drills }
import ./editor { Editor }
import ./part_picker { PartPicker }
import ./practice { Practice }
import ./prompt_card { PromptCard }
import ./recite { Recite }

table Activity | label: Str {
  practice     | "Practice"
  recite       | "Recite"
  aloud        | "Aloud"
  joins        | "Joins"
  card         | "Card"
}

pub view Workspace(id: Str, learning: Study) {
  var activity = Activity.practice
  var is_editing = false
  live pasted = learning.passage.text(learning.passage.whole())
  live heading = if learning.is_named_by_opening() { "Your passage" } else { copy learning.title }
  live undrilled = learning.joins.count(join => not join.is_drilled())

  // Each activity's field has this id. They don't take the focus by themselves, since that would
  // stop the arrow keys from moving along the tabs.
  task start_typing { Window.focus("entry") }

  fn open(next: Activity) {
    @activity = next
    Window.focus("entry")
  }

  <title>"{@heading} · A Passage by Heart"</title>

  // It's only here that a key is heard when nothing has the focus.
  <main on.keydown={if @activity == :aloud { aloud.hear_key(event) }}>
    <header class="screen-only">
      <a class="button ghost icon" href="?" aria-label="All passages">
        <Icon name={icons.arrow_left}/>
      </a>
      <h1>{@heading}</h1>
      <button class="ghost" on.click={@is_editing = true}><Icon name={icons.pencil}/>"Edit"</button>
    </header>
    <tabs.Tabs
      id="activity"
      class="activities screen-only"
      aria-label="Activities"
      items={Activity.all}
      selected={@activity}
      on.select={@activity = value}
      on.click={Window.focus("entry")}
    >
      view label(tab) {
        {tab.label}
        if tab == :joins and @undrilled > 0 {
          " " <span class="badge primary">"{@undrilled}"</span>
        }
      }
    </tabs.Tabs>
    // An activity holds positions in the text, so it starts over if that's edited.
    <tabs.Panel id="activity" key={@pasted}>
      part = "{learning.chosen.start}-{learning.chosen.end}"
      match @activity {
        :practice => <BesideParts id={id} learning={learning}>
          <Practice key={part} id={id} learning={learning} span={learning.chosen}/>
        </BesideParts>
        :recite => <BesideParts id={id} learning={learning}>
          <Recite key={part} id={id} learning={learning} on.drill={open(:joins)}/>
        </BesideParts>
        :aloud => <BesideParts id={id} learning={learning}>
          <Aloud
            key={part}
            id={id}
            learning={learning}
            is_covered={@is_editing}
            on.drill={open(:joins)}
          />
        </BesideParts>
        :joins => <Drills id={id} learning={learning} on.recite={open(:recite)}/>
        :card => <PromptCard learning={learning} on.recite={open(:recite)}/>
      }
    </tabs.Panel>
    if @is_editing {
      <Editor id={id} learning={learning} on.close={@is_editing = false}/>
    }
  </main>
}

view BesideParts(id: Str, learning: Study, children: view()) {
  <div class="beside-parts">
    <PartPicker id={id} learning={learning}/>
    <div>children()</div>
  </div>
}
