import router
import site
import widgets/dialog
import widgets/toasts
import ./shelf
import ./views/home { Home }
import ./views/workspace { Workspace }

// The open passage is in the query string, so the site works from any folder of any static host.
const config = site.Config { base: "./" }

view Page() {
  id = router.query("passage") else ""

  if shelf.studies.get(id) is some(learning) {
    <Workspace key={id} id={id} learning={learning}/>
  } else if not shelf.is_loading {
    <Home is_passage_missing={not id.is_empty()}/>
  }
  <dialog.ConfirmDialog/>
  <toasts.ToastList/>
}
