// The button that offers a draft's link, and the dialog that shows it.
import browser
import icons { Icon }
import router
import widgets/dialog
import ./link { Link }
import ./workshop

pub view Share() {
  <div class="share">
    match workshop.offer {
      :unwon => <small>"Win it, and you can share it"</small>
      :too_slow => <small role="status">
        "That win took over two minutes, so it can't be shared"
      </small>
      :unchecked(_) => <small role="status">"Checking the flipped win…"</small>
      :lost_in_flip => <small role="status">
        "Your win doesn't work flipped. Win again, or flip back"
      </small>
      :ready(link) => <ShareButton link={link}/>
    }
  </div>
}

view ShareButton(link: Link) {
  var is_open = false

  <button on.click={@is_open = true}><Icon name={icons.share_2}/>"Share"</button>
  if @is_open { <LinkDialog link={link} on.close={@is_open = false}/> }
}

view LinkDialog(link: Link, on.close) {
  var origin = window.origin
  var outcome = ""
  live address = "{@origin}{router.url.cut('#').0}#{link.fragment()}"

  <dialog.Dialog aria-label="Your puzzle's link" class="link-dialog" on.close={on.close()}>
    <h2 class="title">{link.design.title}</h2>
    <p>
      "Send this link to a friend. It holds your puzzle, and the win that shows it can be done."
    </p>
    <textarea readonly aria-label="Link" rows="4" value={@address}></textarea>
    <footer>
      <span role="status">{@outcome}</span>
      <button on.click={on.close()}>"Close"</button>
      <button
        class="primary"
        autofocus
        on.click={
          @outcome = if await Clipboard.write(@address) {
            "Copied."
          } else {
            "This browser wouldn't copy it. Select the link, and copy it yourself."
          }
        }
      >
        <Icon name={icons.clipboard_copy}/>"Copy link"
      </button>
    </footer>
  </dialog.Dialog>
}
