import server/scenarios { served_routes }
import ./main { play }

// main.stet can't stop an export in one of these two files from calling its neighbors on a copy of
// the store. So each is listed here, once it's known not to give a strength away.
const vouched_for: [Str] = [
  // secrecy.stet has proofs of these.
  "riding/ride", "riding/swap", "riding/judge", "watching/race",

  // These claim that they never read a strength.
  "riding/hand_over", "watching/time",
]

test "each export that could try a horse on a copy of the store has been vouched for"
    with scenarios {
  play(() => {
    exports = served_routes()
      .map(((_, path)) => path.replace("/_calls/", ""))
      .filter(name => name.contains("riding/") or name.contains("watching/"))
    for name in exports {
      if not vouched_for.has(name) {
        panic(
          "{name} could show a horse's strength to someone who isn't riding it, by swapping on a copy of the store. Move it to another file, where the compiler rules that out. Or prove in src/secrecy.stet that it gives nothing away, and list it in `vouched_for`."
        )
      }
    }

    expect exports.size == vouched_for.size  // so that this can't pass by finding none
  })
}
