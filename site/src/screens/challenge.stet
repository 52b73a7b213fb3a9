// A button that copies a link to the same case, for a friend to try.
import browser
import icons { Icon }
import ../rules/party { Party }

// A page test can't replace the Clipboard itself, but it can replace this.
pub port Copier {
  write(text: Str) within forever -> copied | refused
}

pub data BrowserCopier {}

pub BrowserCopier is Copier {
  fn write(self, text: Str) -> Copier.write {
    if await Clipboard.write(text) { :copied } else { :refused }
  }
}

data Shared { link: Text, was_copied: Bool }

// The answer is part of the ending, so that it can't be left in front of the next thief.
pub view Challenge(party: Party) {
  var shared: Shared? = none

  fn copy_link() {
    page = window.location.origin + window.location.pathname
    link = "{page}?case={party.number}&level={party.difficulty.name}"
    was_copied = (await Copier.write(link)) is :copied
    @shared = Shared { link, was_copied }
  }

  <button on.click={await copy_link()}><Icon name={icons.link}/>"Challenge a friend"</button>
  <div class="shared" role="status">
    if @shared is some(shared) {
      <label>
        if shared.was_copied {
          "Link copied. Your friend will see the same thief."
        } else {
          "The link couldn't be copied for you, so here it is."
        }
        <input readonly value={shared.link}/>
      </label>
    }
  </div>
}
