import random
import ./house

test "a furnished house has what the spec names, and nothing overlaps" {
  var furnished = 0
  for seed in 0..200 {
    var rng = random.new(seed)
    home = house.build(edit rng)
    things = furnish(edit rng, home, [:hose, :pool]) else continue
    furnished += 1
    for name in ["screen door", "swing", "roller skate", "dog", "rake", "hammock", "hydrangea"] {
      expect things.count(thing => thing.kind.label == name) == 1
    }

    expect things.count(thing => thing.kind is :hose | :pool) == 2
    for index in 1..things.size {
      area = things[index].footprint()
      expect map_area.encloses(area)
      expect not (home.barriers() + [home.steps]).any(rect => rect.touches(area))
      expect not things[..index].any(other => other.footprint().touches(area))
    }
  }

  expect furnished >= 150
}

const art: Str = embed "art.svg"

test "every thing has a drawing" {
  kind = each(Kind.all)
  expect kind == :door or art.contains("<g id=\"{kind.name}\"")
}
