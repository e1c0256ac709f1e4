import ./patterns { Pattern }
import ./raag { Raag, is_heard_in }

type Deed =
  | tool(Tool)
  | pick_up(Hook)
  | size(u8)
  | chain(Links)
  | hang(from: Hook, to: Hook, is_mirrored: Bool)
  | raag(Raag)
  | pattern(Pattern)

test "whatever is done, all that's hung or held rings at one of the raag's notes" (
  first: Raag,
  deeds: List<Deed>,
) {
  var bench = Bench(Design.bare(raag: first))
  for deed in [Deed.chain(7)] + deeds {
    match deed {
      :tool(tool) => bench.set_tool(tool)
      :pick_up(hook) => _ = bench.pick_up(hook)
      :size(stop) => bench.set_stop(Int(stop) % bench.stops().size)
      :chain(links) => bench.set_links(links)
      :hang(from, to, is_mirrored) => bench.set_design(bench.hung_between(from, to, is_mirrored))
      :raag(raag) => bench.set_design(bench.design.tuned_to(raag))
      :pattern(pattern) => bench.set_design(pattern.design())
    }

    pendants = (bench.design.hooks + [bench.in_hand()]).filter_map(it => it?.pendant)
    expect pendants.all(pendant => is_heard_in(bench.design.raag, pendant))
    if bench.in_hand() is some(held) { expect bench.stops()[bench.stop()] == held.pendant.cut }
  }
}

test "the piece in hand is tuned from the size that it has now, and not from one that it had" {
  var bench = Bench(Design.bare(raag: :bhupali))
  sizes = [Raag.free, :tilang, :free, :bhupali].map(raag => {
    bench.set_design(Design.bare(raag: raag))
    bench.in_hand()?.pendant.name() else ""
  })

  expect sizes == ["52 mm leaf", "56 mm leaf", "56 mm leaf", "56 mm leaf"]
}
