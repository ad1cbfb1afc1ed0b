// The clipboard is behind a port of our own, so that a test can have it refuse.
pub port Copying {
  write(text: Str) within forever -> copied | refused
}

pub data BrowserClipboard {}

pub BrowserClipboard is Copying {
  fn write(self, text: Str) -> Copying.write {
    if await Clipboard.write(text) { :copied } else { :refused }
  }
}
