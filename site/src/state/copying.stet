// The clipboard is behind a port of the page's own, so that a test can have it refuse.
import ../words/plan_words { plain_text }
import ./listening

pub port Copier {
  write(text: Str) within forever -> copied | refused
}

pub data BrowserCopier {}

pub BrowserCopier is Copier {
  fn write(self, text: Str) -> Copier.write {
    if await Clipboard.write(text) { :copied } else { :refused }
  }
}

pub fn copy_plan() {
  is_copied = await Copier.write(plain_text(listening.plan)) is :copied
  listening.announce(
    if is_copied { "Your plan is copied." } else { "Your plan couldn't be copied." }
  )
}
