// What the help and the menu have in common: a dialog with a title and Close.
import icons { Icon }
import widgets/dialog
import ./click_shield

// Any click may be the one that closes it, even one outside it, so each raises the shield.
pub view DialogFrame(title: Str, on.close, children: view()) {
  <dialog.Dialog
    aria-label={title}
    on.close={on.close()}
    on.click={click_shield.raise(event, :griddle)}
  >
    <header class="dialog-top">
      <h2>{title}</h2>
      <button class="ghost icon" aria-label="Close" on.click={on.close()}>
        <Icon name={icons.x}/>
      </button>
    </header>
    children()
  </dialog.Dialog>
}
