// The tree of categories. Each keeps a tally of its children, so that a read or an edit only has to
// visit the categories on its path. Both are loops, so a path can be of any depth.

import ./tally { Amount, Room, Tally, whole_room }

pub type Category {
  pub readonly tally: Tally = Tally {},
  pub readonly children: Map<Text, Category> = Map(),
}

// Stands in for any category that isn't listed, since nothing is known about one.
pub const blank = Category {}

pub data Place { category: read Category, room: Room }

// Finds the category at a path below this root, and the room that the rest of the tree leaves it.
pub fn Category.locate(self, path: [Text]) -> Place {
  from self

  var place = Place { category: self, room: whole_room }
  for depth, name in path {
    parent = place.category
    child = parent.children.get(name) else blank
    room = place.room.inside(parent.tally, depth).for_child(parent.tally, child.tally)
    place = Place { category: child, room }
  }

  place
}

// Sets the figure at a path, and lists any category on the way that's new. The caller has checked
// that it fits.
pub fn Category.state(edit self, path: [Text], amount: Amount) {
  var ancestors = List<Category>(), current = replace(edit self, Category {})
  for name in path {
    child = current.detach(name)
    ancestors.push(replace(edit current, child))
  }

  current.tally.stated = amount

  for name in reverse path {
    parent = ancestors.pop() else panic("each name on the path pushed an ancestor")
    child = replace(edit current, parent)
    current.attach(name, child)
  }

  self = current
}

// Moves a child out, and leaves a blank one in its place.
fn Category.detach(edit self, name: Str) -> Category {
  child = replace(edit @children.get_or_insert(name, Category {}), Category {})
  @tally.beneath -= child.tally.floor()
  child
}

// Puts a child in place of the blank one that `detach` left.
fn Category.attach(edit self, name: Str, take child: Category) {
  @tally.beneath += child.tally.floor()
  @children[name] = child
}
