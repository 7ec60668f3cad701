// Keeps the design in the page's address, so that it outlasts a reload and can be sent to a friend.
import browser
import router
import widgets/toasts
import ./hand
import ./rolling
import ./rules/design { Design }
import ./rules/link
import ./workshop

task open_address {
  restart on router.fragment()

  text = router.fragment()
  found = if text.is_empty() { some(Design.first()) } else { link.open(text) }
  match found {
    some(design) => if design != workshop.kept {
      hand.drop_all()
      workshop.change(design)
      rolling.replay()
    }
    none => {
      toasts.show("That link is damaged, so its door can't be shown.", kind: :error)

      // It has taken the place of the only saved copy of the design.
      if workshop.kept != Design.first() { write_address() }
    }
  }
}

task update_address {
  run while workshop.can_undo or workshop.can_redo
  restart on workshop.kept

  // Browsers limit how often an address may change, and a held arrow key would pass that.
  await sleep(200ms)
  write_address()
}

fn write_address() { router.replace("#{link.write(workshop.kept)}") }

pub action copy_link() {
  skip if running

  (page_address, _) = window.location.href.cut('#')
  if await Clipboard.write("{page_address}#{link.write(workshop.kept)}") {
    toasts.show("Copied a link to this door.", kind: :success)
  } else {
    toasts.show("This browser wouldn't copy it. Use the link in the address bar.", kind: :error)
  }
}
