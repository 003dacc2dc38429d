// Copies the link to the court that's open.
import browser
import router
import ./reply

// The clipboard is behind a port, so that a test can have it refuse.
pub port Copier {
  write(text: Str) within forever -> copied | refused
}

pub data BrowserCopier {}

pub BrowserCopier is Copier {
  fn write(self, text: Str) -> Copier.write {
    if await Clipboard.write(text) { :copied } else { :refused }
  }
}

pub action copy_link() {
  restart if running

  if await Copier.write("{window.origin}{router.url}") is :copied {
    reply.confirm("The link is copied. Send it to a friend.")
  } else {
    reply.refuse("The link couldn't be copied. Copy it from the address bar instead.")
  }
}
