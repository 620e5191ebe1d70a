// What the answers mean. This module is only for claims.
//
// A world is one way that the true amounts could be. Its definition uses only the figures, the
// closed marks and the lists of children, and none of the sums that the code keeps.

part proofs/world

import ./category {
  Category, blank, every_category_fits, floors_are_within_ceilings, siblings_add_up,
}
import ./tally { is_between, no_limit }

// A category's true amount, and a part for each listed child, in the order of the children.
pub spec data World { amount: Int, parts: List<World> }

// Whether the world agrees with all that's been said about a category and its descendants.
pub spec fn agrees(world: World, category: Category) -> Bool {
  children = category.children.by_name.values()
  world.parts.size == children.size
    and (every i, part in world.parts { agrees(part, children[i]) })
    and world.unlisted() >= 0
    and (not category.tally.is_closed or world.unlisted() == 0)
    and if category.tally.figure is some(figure) { figure.has(world.amount) }
}

// Whether the world can have this amount at a path. A path that isn't listed can have any share of
// what the listed children leave.
pub spec fn has_amount(world: World, category: Category, path: [Text], amount: Int) -> Bool {
  decreases path.size

  name = path.first() else return amount == world.amount
  i = category.children.by_name.position(name) else return 0 <= amount <= world.unlisted()
  world.parts.get(i) is some(part) and has_amount(part, category.child(name), path[1..], amount)
}

pub spec fn World.unlisted(self) -> Int { @amount - @parts.sum(part => part.amount) }

// Whether some world that agrees with the whole tree has this amount at a path.
pub spec fn could_be(root: Category, path: [Text], amount: Int) -> Bool {
  any world: World {
    agrees(world, root) and has_amount(world, root, path, amount)
  }
}
