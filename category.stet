// The tree of categories. Each keeps a tally of its children, so that a read or an edit only has to
// visit the categories on its path. Both are loops, so a path can be of any depth.

import ./tally { Amount, Room, Tally, whole_room }

pub type Category {
  pub readonly tally: Tally = Tally {},
  pub readonly children: Map<Text, Category> = Map(),
}

// Stands in for any category that isn't listed, since nothing is known about one.
pub const blank = Category {}

pub data Place { category: read Category, is_listed: Bool, room: Room }

// An edit of one category. Each of them also lists the category and its ancestors, if they're new.
pub type Change = list | set_figure(Amount?) | set_closed(Bool) | remove_child(Text)

// Finds the category at a path below this root, and the room that the rest of the tree leaves it.
pub fn Category.locate(self, path: [Text]) -> Place {
  from self

  var place = Place { category: self, is_listed: true, room: whole_room }
  for depth, name in path {
    parent = place.category
    shared_room = place.room.inside(parent.tally, depth)
    if parent.children.get(name) is some(child) {
      room = shared_room.for_child(parent.tally, child.tally)
      place = Place { category: child, is_listed: true, room }
    } else {
      room = shared_room.for_unlisted(parent.tally, depth)
      place = Place { category: blank, is_listed: false, room }
    }
  }

  place
}

// Returns the tally that a change would leave, which may be an impossible one.
pub fn Category.tally_after(self, change: Change) -> Tally {
  match change {
    :list => @tally
    :set_figure(stated) => Tally { ..@tally, stated }
    :set_closed(is_closed) => Tally { ..@tally, is_closed }
    :remove_child(name) => {
      child = @children.get(name) else return @tally
      Tally {
        ..@tally,
        beneath: @tally.beneath - child.tally.floor(),
        loose_children: @tally.loose_children - child.tally.loose_count(),
      }
    }
  }
}

// Makes a change at a path below this root. The caller has checked that it fits.
pub fn Category.apply(edit self, path: [Text], change: Change) {
  var ancestors = List<Category>(), current = replace(edit self, Category {})
  for name in path {
    child = current.detach(name)
    ancestors.push(replace(edit current, child))
  }

  current.tally = current.tally_after(change)
  if change is :remove_child(name) { current.children.swap_remove(name) }

  for name in reverse path {
    parent = ancestors.pop() else panic("each name on the path pushed an ancestor")
    child = replace(edit current, parent)
    current.attach(name, child)
  }

  self = current
}

// Moves a child out, and leaves a blank one in its place, which is loose.
fn Category.detach(edit self, name: Str) -> Category {
  child = @children.put(name, Category {}) else {
    @tally.loose_children += 1
    return Category {}
  }

  @tally.beneath -= child.tally.floor()
  @tally.loose_children += 1 - child.tally.loose_count()
  child
}

// Puts a child in place of the blank one that `detach` left.
fn Category.attach(edit self, name: Str, take child: Category) {
  @tally.beneath += child.tally.floor()
  @tally.loose_children -= 1 - child.tally.loose_count()
  @children[name] = child
}
