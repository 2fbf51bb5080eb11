import icons { Icon }
import widgets/tabs
import ../study { Study }
import ./part_picker { PartPicker }
import ./practice { Practice }
import ./recite { Recite }

table Activity | label: Str {
  practice     | "Practice"
  recite       | "Recite"
}

pub view Workspace(id: Str, learning: Study) {
  var activity = Activity.practice

  // Each activity's field has this id. They don't take the focus by themselves, since that would
  // stop the arrow keys from moving along the tabs.
  task start_typing { Window.focus("entry") }

  <title>"{learning.title} · A Passage by Heart"</title>
  <main>
    <header>
      <a class="button ghost icon" href="?" aria-label="All passages">
        <Icon name={icons.arrow_left}/>
      </a>
      <h1>{learning.title}</h1>
    </header>
    <tabs.Tabs
      id="activity"
      class="activities"
      aria-label="Activities"
      items={Activity.all}
      selected={@activity}
      on.select={@activity = value}
      on.click={Window.focus("entry")}
    >
      view label(tab) { {tab.label} }
    </tabs.Tabs>
    <tabs.Panel id="activity">
      part = "{learning.chosen.start}-{learning.chosen.end}"
      match @activity {
        :practice => <BesideParts id={id} learning={learning}>
          <Practice key={part} id={id} learning={learning} span={learning.chosen}/>
        </BesideParts>
        :recite => <BesideParts id={id} learning={learning}>
          <Recite key={part} id={id} learning={learning}/>
        </BesideParts>
      }
    </tabs.Panel>
  </main>
}

view BesideParts(id: Str, learning: Study, children: view()) {
  <div class="beside-parts">
    <PartPicker id={id} learning={learning}/>
    <div>children()</div>
  </div>
}
