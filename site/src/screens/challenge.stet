// A button that copies a link to the same case, for a friend to try.
import browser
import icons { Icon }
import widgets/toasts
import ../rules/party { Party }

fn copy_link(party: Party) {
  page = window.location.origin + window.location.pathname
  link = "{page}?case={party.number}&level={party.difficulty.name}"
  if await Clipboard.write(link) {
    toasts.show("Link copied. Your friend will see the same thief.", kind: :success)
  } else {
    toasts.show("Send your friend this link: {link}", duration: 0s)
  }
}

pub view Challenge(party: Party) {
  <button on.click={await copy_link(party)}><Icon name={icons.link}/>"Challenge a friend"</button>
}
