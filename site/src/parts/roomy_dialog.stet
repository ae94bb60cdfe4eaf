// The frame of a large dialog, with a title and a Close button.
import widgets/dialog

pub view RoomyDialog(title: Str, on.close, children: view(), subtitle: view()) {
  <dialog.Dialog class="roomy" aria-label={title} on.close={on.close()}>
    <header>
      <hgroup><h2>{title}</h2>subtitle()</hgroup>
      <button on.click={on.close()}>"Close"</button>
    </header>
    children()
  </dialog.Dialog>
}
