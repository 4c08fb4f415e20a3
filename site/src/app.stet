import site
import widgets/dialog
import ./state
import ./views/home { Home }
import ./views/keypad
import ./views/not_saved { NotSaved }
import ./views/run_screen { RunScreen }

// A crew is often out of signal, so once the page has been visited it opens without a network.
const config = site.Config { base: "./", offline: site.Offline { files: ["icon.svg"] } }

// A run can't be measured again from a desk, so none is deleted without asking.
claim before state.delete(_) { dialog.confirm returned true }

view Page() {
  <main on.keydown={keypad.hear(event)}>
    if state.is_unsaved { <NotSaved/> }
    if state.open_sheet is some(sheet) {
      <RunScreen key={sheet.id} sheet={sheet}/>
    } else {
      <Home/>
    }
    <dialog.ConfirmDialog/>
  </main>
}
