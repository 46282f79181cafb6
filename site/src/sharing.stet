// The clipboard, behind a port of our own, since a test can't make the browser's refuse.

pub port Sharing {
  copy_text(text: Str) within forever -> copied | refused
}

pub data BrowserClipboard {}

pub BrowserClipboard is Sharing {
  fn copy_text(self, text: Str) -> Sharing.copy_text {
    if await Clipboard.write(text) { :copied } else { :refused }
  }
}
