// The passages that are saved in this browser.
import page
import storage
import ./passage { Passage, Span }
import ./study { Study }

const words_in_default_title = 5

live saved = storage.records<Study>("passages")

pub live is_loading = @saved.is_loading
pub live studies = @saved.all

// Returns the new passage's id.
pub fn add(title: Str, text: Passage) -> Text {
  id = page.uuid()
  @saved.set(id, Study(title_for(title, text), text))
  id
}

pub fn change(id: Str, make_change: fn(edit Study)) { @saved.change(id, make_change) }

fn title_for(title: Str, text: Passage) -> Text {
  if not title.is_blank() { return title.trim() }
  text.quote(Span { start: 0, end: min(text.size(), words_in_default_title) })
}
