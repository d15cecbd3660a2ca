// Write the library here. Stet code can use whatever it marks `pub`, and other languages each
// `export fn`. If only other languages will call it, remove the line `pub module`.

pub module

import ./hours

pub type Minute = hours.Minute

pub type Span = hours.Span

pub type Hours = hours.Hours
