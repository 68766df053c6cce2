// Taking a study out of the page, and bringing one back.
import browser
import json
import widgets/toasts
import ../exports
import ../piles { Piles }
import ../state
import ../study { Study }
import ./losses { ask_to_replace }

pub fn download_study(study: Study) {
  Files.download(File([json.encode(study)], "{study.brief.title}.json"))
}

pub fn download_pairs(study: Study) {
  Files.download(File([exports.pairs_csv(study)], "{study.brief.title} pairs.csv"))
}

pub action open_file(file: File, current: Study) {
  skip if running

  text = await Files.read_text(file) else ""
  opened = json.try_decode<Study>(text) else return toasts.show(
    "That file isn't a study from this page, or it's damaged.",
    kind: :error,
  )

  await ask_to_replace(current, () => state.replace_study(opened))
}

pub action copy_menus(menus: Piles, topics: List<Text>) {
  skip if running

  if await Clipboard.write(exports.outline(menus, topics)) {
    toasts.show("The menus are copied.", kind: :success)
  } else {
    toasts.show("This browser wouldn't copy the menus.", kind: :error)
  }
}
