import icons { Icon }
import ../study { Study }
import ./part_picker { PartPicker }
import ./practice { Practice }

pub view Workspace(id: Str, learning: Study) {
  live span = learning.chosen

  <title>"{learning.title} · A Passage by Heart"</title>
  <main>
    <header>
      <a class="button ghost icon" href="?" aria-label="All passages">
        <Icon name={icons.arrow_left}/>
      </a>
      <h1>{learning.title}</h1>
    </header>
    <div class="beside-parts">
      <PartPicker id={id} learning={learning}/>
      <div>
        <Practice key={"{@span.start}-{@span.end}"} id={id} learning={learning} span={@span}/>
      </div>
    </div>
  </main>
}
