// The example site, for tests to ask about.
import ./records
import ./site { Site }

pub const contents: [u8] = embed "../examples/bypass.dig"

pub fn load() -> Frozen<Site> {
  records.read(contents.utf8_lossy()) catch _ { panic("the example has a mistake") }
}
