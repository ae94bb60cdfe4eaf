// The pod that the first release dealt, repeats and all. A saved plant may have one of these.
fn first_deal(parent: Seed, luck: Int) -> List<Seed> {
  var rng = random.new(luck)
  List.filled_by(4, place => {
    var levels = [parent.light, parent.pull, parent.straightening].map(l => l + rng.below(3) - 1)
    match place {
      0 => levels[0] = parent.light + 2
      1 => levels[1] = parent.pull + 2
      2 => levels[2] = parent.straightening - 2
      else => levels[2] = parent.straightening + 2
    }

    Seed {
      light: levels[0].clamp(1, 9),
      pull: levels[1].clamp(1, 9),
      straightening: levels[2].clamp(1, 9),
    }
  })
}

test "for every parent, only the repeats in a pod differ from the first release's" {
  for i in 0..9 * 9 * 9 {
    parent = Seed { light: i / 81 + 1, pull: i / 9 % 9 + 1, straightening: i % 9 + 1 }
    for luck in 0..100 {
      (was, now) = (first_deal(parent, luck), parent.pod(luck))
      expect Set.of(now).size == 4
      for place, child in was { expect now[place] == child or was[..place].has(child) }
    }
  }
}
