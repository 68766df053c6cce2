import ./state
import ./views/desk { Desk }

view Page() {
  if state.screen is :desk(study) { <Desk study={study}/> }
}
