// The ways that a page can begin.
import ./household { Household }

pub const titles = [
  "What the Crickets Know",
  "Our Friend the Thermometer Cricket",
  "Where Did the Soup Go?",
  "How Heat Leaves the Home",
  "Father and the Laws of Nature",
  "Listening to Warm Places",
]

// Each one has to fit in the two lines above the map.
pub fn paragraphs(household: Household) -> List<Text> {
  father = "Father {household.family}"
  pot = "a pot of hot {household.soup} soup"
  [
    "Something has happened on this porch. We know that {father} came out of the screen door with "
      + "{pot}. We know that there is no soup now. Father does not wish to discuss it. When a "
      + "witness will not speak, the scientist does not lose heart. The scientist finds a smaller "
      + "witness.",
    "Heat travels from warm places to cool ones. This evening it traveled with {father}, who came "
      + "out of the screen door with {pot}. The pot has since been recovered. Father says that "
      + "nothing happened. In science we call this a hypothesis, and we test it.",
    "Matter cannot be destroyed. It can only be spread over a larger area. Not long ago {father} "
      + "came out of the screen door with {pot}, and all of that soup is still with us. Let us "
      + "find out where. We shall need a pencil, some crickets, and a little tact.",
    "Many great discoveries were made by accident. {father} has just made several. He came out of "
      + "the screen door with {pot}, and he kept no notes. Luckily, trained observers were already "
      + "in position, and they have talked of nothing else since.",
    "Have you ever wondered what goes on outdoors after dark? So have the neighbors of {father}, "
      + "who was last seen at the screen door with {pot}. It is not polite to stare. It is always "
      + "polite to take measurements.",
  ]
}
