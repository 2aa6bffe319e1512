// Printing the screen.

// A test can't see the browser's print dialog, so it provides this instead.
pub port Printer {
  print()
}

pub data BrowserPrinter {}

pub BrowserPrinter is Printer {
  fn print(self) { Window.print() }
}
