// The example site, for tests to ask about.
import ./asking
import ./records
import ./route
import ./site { Site }

pub const contents: [u8] = embed "../examples/bypass.dig"

pub fn load() -> Frozen<Site> {
  records.read(contents.utf8_lossy()) catch _ { panic("the example has a mistake") }
}

pub fn names(question: Str) -> Text { asking.names_in(load(), question) }

pub fn routes(question: Str) -> List<Text> {
  asking.walkers(load(), question).map(answer => route.stops(answer.route))
}
