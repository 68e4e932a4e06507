// Copying a link. It's a port so that a test can have it refused, which no test's browser will do.

pub port Copier {
  put(text: Str) within forever -> copied | refused
}

pub data ToClipboard {}

pub ToClipboard is Copier {
  fn put(self, text: Str) -> Copier.put {
    if await Clipboard.write(text) { :copied } else { :refused }
  }
}
