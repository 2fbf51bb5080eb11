import icons { Icon }
import ../study { Study }
import ./practice { Practice }

pub view Workspace(id: Str, learning: Study) {
  <title>"{learning.title} · A Passage by Heart"</title>
  <main>
    <header>
      <a class="button ghost icon" href="?" aria-label="All passages">
        <Icon name={icons.arrow_left}/>
      </a>
      <h1>{learning.title}</h1>
    </header>
    <Practice id={id} learning={learning} span={learning.passage.whole()}/>
  </main>
}
