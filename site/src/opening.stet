// Checks the link that's in the page's address, and then opens its puzzle or says why not.
import router
import widgets/toasts
import ./game
import ./referee { Fault }
import ./vetting { check }

type Status = idle | checking | refused(Fault)

var status = Status.idle

// This draws the notices, and has to be on the page for a link to open.
pub view Opening() {
  task open_link {
    restart on router.fragment()

    fragment = router.fragment()
    if fragment.is_empty() {
      if @status is :checking { @status = :idle }
      return
    }

    @status = :checking
    winnable = await check(fragment) catch fault {
      @status = :refused(fault)
      return forget_link()
    }

    @status = :idle
    game.receive(winnable)

    // The link stays for as long as its puzzle is open, so a reload or a bookmark comes back to it.
    opened = copy game.place
    await until game.place != opened
    forget_link()
  }

  // A toast goes when its task is stopped, so one never outlasts what it says.
  task announce {
    restart on @status

    match @status {
      :idle => {}
      :checking => {
        words = "Checking that this link's puzzle can be won…"
        if await toasts.show_with_button(words, "Cancel", duration: 0s) { forget_link() }
      }
      :refused(fault) => {
        _ = await toasts.show_with_button(explain(fault), "OK", kind: :error, duration: 0s)
        @status = :idle
      }
    }
  }

  <toasts.ToastList/>
}

fn forget_link() {
  if Href.on_this_site(router.url.cut('#').0) is some(bare) { router.replace(bare) }
}

fn explain(fault: Fault) -> Text {
  match fault {
    :unreadable => "That link can't be read. It may have been cut short or damaged."
    :breaks(limit) => "That link's puzzle breaks a limit. {limit.words}"
    :no_win => "That link's roll and shot don't win within two minutes, so it wasn't opened."
  }
}
