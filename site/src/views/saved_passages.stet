import icons { Icon }
import unicode
import ../shelf
import ../study { Study }
import ./fade_strip { FadeStrip }

pub view SavedPassages() {
  live by_title = shelf.studies.map((id, it) => (unicode.lower(it.title), copy id)).sorted()

  <ul class="paper" aria-label="Your passages" tabindex="-1">
    for (_, id) in @by_title key id {
      if shelf.studies.get(id) is some(learning) { <SavedPassage id={id} learning={learning}/> }
    }
  </ul>
}

view SavedPassage(id: Str, learning: Study) {
  whole = learning.passage.whole()

  <li>
    <a href="?passage={id}">
      <b>{learning.title}</b>
      <small class="muted">
        "{whole.size().with_noun("word", "words")} · {learning.percent_faded(whole)}% faded"
      </small>
      <FadeStrip memories={learning.memories}/>
    </a>
    <button class="ghost icon" aria-label="Delete {learning.title}" on.click={shelf.remove(id)}>
      <Icon name={icons.trash}/>
    </button>
  </li>
}
