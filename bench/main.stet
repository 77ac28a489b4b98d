// Times the package on 50,000 invented rules, beside a scan of the whole list.

import extra/timing

import drivermatch { Matcher }

import ./catalog
import ./scan

fn main() {
  invented = catalog.invent(50_000)
  start = Clock.monotonic()
  image = drivermatch.pack(invented.rules)
  packing_time = Clock.monotonic() - start
  text_size = invented.rules.sum(rule => rule.pattern.size + rule.driver.size)
  Console.print("{text_size} bytes of rules were packed into {image.size} in {packing_time}")

  var matcher = Matcher.open(image)
  images = timing.inputs([image])
  identities = timing.inputs(invented.identities)
  report = timing.run((edit bench) => {
    bench.time("scan", identities, identity => scan.drivers(invented.rules, identity).size)
    bench.time("lookup", identities, identity => matcher.lookup(identity).size)
    bench.time("open, and one lookup", images, bytes => {
      var fresh = Matcher.open(bytes)
      fresh.lookup(invented.identities[0]).size
    })
  })

  Console.print(report.comparison_text("scan"))
}
