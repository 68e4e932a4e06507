// Copying a link. It's a port so that a page test can have it refused, which its browser won't do.

pub port Copier {
  put(text: Str) within forever -> copied | refused
}

pub data ToClipboard {}

pub ToClipboard is Copier {
  fn put(self, text: Str) -> Copier.put {
    if await Clipboard.write(text) { :copied } else { :refused }
  }
}
