// The frame that the page's dialogs share.
import icons { Icon }
import widgets/dialog
import ./commands
import ./notice { Notice }

pub view Panel(title: Str, detail: Str = "", is_narrow: Bool = false, children: view()) {
  <dialog.Dialog
    class="panel"
    class.slim={is_narrow}
    aria-label={title}
    on.close={commands.close_panel()}
  >
    <div class="heading">
      <h2>{title}</h2>
      <p class="detail">{detail}</p>
      <button class="ghost icon" aria-label="Close" on.click={commands.close_panel()}>
        <Icon name={icons.x}/>
      </button>
    </div>
    <Notice/>
    <div class="contents">children()</div>
  </dialog.Dialog>
}
