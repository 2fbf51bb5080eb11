// The passages that are saved in this browser.
import page
import storage
import widgets/toasts
import ./passage { Passage }
import ./study { Study, Upgrader }

live saved = storage.records<Study>("passages", on.outside_change: upgrade_all())

pub live is_loading = @saved.is_loading
pub live studies = @saved.all

task upgrade_once_loaded {
  run while not @is_loading

  upgrade_all()
}

var upgrader = Upgrader {}

fn upgrade_all() {
  for id in @saved.all.keys() {
    if @upgrader.replacement(id, @saved.all[id]) is some(fresh) { @saved.set(id, fresh) }
  }
}

// Returns the new passage's id.
pub fn add(title: Str, text: Passage) -> Text {
  id = page.uuid()
  @saved.set(id, Study(title_for(title, text), text))
  id
}

pub fn change(id: Str, make_change: fn(edit Study)) { @saved.change(id, make_change) }

// What's none stays as it's saved, since another tab may have changed it.
pub fn revise(id: Str, title: Text?, text: Passage?) {
  @saved.change(id, it => {
    next = copy (text else it.passage)
    it = it.revised(if title is some(typed) { title_for(typed, next) } else { copy it.title }, next)
  })
}

pub action remove(id: Text) {
  overlap if running

  removed = copy (@saved.all.get(id) else return)
  @saved.remove(id)
  if await toasts.show_with_button("Deleted “{removed.title}”", "Undo") { @saved.set(id, removed) }
}

fn title_for(title: Str, text: Passage) -> Text {
  if title.is_blank() { text.opening() } else { title.trim() }
}
