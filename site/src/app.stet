import widgets/dialog
import ./state
import ./views/desk { Desk }
import ./views/welcome { Welcome }

claim before state.erase_and_unlock() { dialog.confirm returned true }

view Page() {
  match state.screen {
    :desk(study) => <Desk study={study}/>
    :welcome(brief) | :sorting(brief, _) => <Welcome brief={brief}/>
  }
  <dialog.ConfirmDialog/>
}
