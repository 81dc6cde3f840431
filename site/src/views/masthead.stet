import icons { Icon }
import widgets/dialog
import widgets/toasts
import ../bench
import ../links { link_to }
import ./manual { Manual }

// The clipboard is behind a port, since a test has no other way to make it refuse.
pub port Copier {
  put(text: Str) within 10m -> copied | refused
}

pub data BrowserCopier {}

pub BrowserCopier is Copier {
  fn put(self, text: Str) -> Copier.put {
    if await Clipboard.write(text) { :copied } else { :refused }
  }
}

pub view Masthead() {
  var shows_manual = false

  <header class="masthead">
    <h1>"The Tin Cheetah"</h1>
    <p>"Wire its eyes to its legs and tail, then let it loose."</p>
    <button class="ghost" aria-label="How it works" on.click={@shows_manual = true}>
      <Icon name={icons.book_open}/><span class="wide-only">"How it works"</span>
    </button>
    <Share/>
  </header>
  if @shows_manual { <Manual on.close={@shows_manual = false}/> }
}

view Share() {
  // A link that the browser wouldn't copy is shown instead.
  var uncopied: Text? = none

  fn share() {
    link = link_to(bench.wiring)
    if (await Copier.put(link)) is :copied {
      toasts.show("Copied a link to this cheetah.", kind: :success)
    } else {
      @uncopied = link
    }
  }

  <button class="ghost" aria-label="Share" on.click={await share()}>
    <Icon name={icons.link}/><span class="wide-only">"Share"</span>
  </button>
  if @uncopied is some(link) {
    <dialog.Dialog aria-label="Share this cheetah" on.close={@uncopied = none}>
      <label>"Copy this link" <input readonly value={link}/></label>
      <footer><button on.click={@uncopied = none}>"Close"</button></footer>
    </dialog.Dialog>
  }
}
