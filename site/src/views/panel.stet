// The frame that the page's dialogs share.
import icons { Icon }
import widgets/dialog

pub view Panel(title: Str, detail: Str = "", children: view(), on.close, ...dialog) {
  <dialog.Dialog class="panel" aria-label={title} on.close={on.close()} ...>
    <header class="heading">
      <h2>{title}</h2>
      <p class="detail">{detail}</p>
      <button class="ghost icon" aria-label="Close" on.click={on.close()}>
        <Icon name={icons.x}/>
      </button>
    </header>
    <div class="contents">children()</div>
  </dialog.Dialog>
}
