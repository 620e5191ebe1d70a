// Proves that the arithmetic on tallies finds just the amounts that some world has.

part of world

pub proof fn could_be_is_allowed(root: Category, path: [Text], amount: Int) {
  require amount <= no_limit
  claim could_be(root, path, amount) == is_allowed(root, path, amount)

  if is_allowed(root, path, amount) { is_tight(root, path, amount) }
  prove every world: World {
    if agrees(world, root) and has_amount(world, root, path, amount) {
      is_allowed(root, path, amount)
    }
  } by {
    is_sound(root, world, path, amount)
  }
}

// Whether the bounds allow this amount at a path.
pub spec fn is_allowed(root: Category, path: [Text], amount: Int) -> Bool {
  is_allowed_at(root, path, path.size, amount)
}

spec fn is_allowed_at(root: Category, path: [Text], depth: Int, amount: Int) -> Bool {
  is_between(amount, root.least_at(path, depth), root.most_at(path, depth))
}

// No world has an amount that isn't allowed.
proof fn is_sound(root: Category, world: World, path: [Text], amount: Int) {
  require agrees(world, root) and has_amount(world, root, path, amount)
  claim is_allowed(root, path, amount)

  tally_is_sound(world, root)
  is_sound_from(root, world, path, 0, amount)
}

proof fn is_sound_from(root: Category, world: World, path: [Text], depth: Int, amount: Int) {
  require 0 <= depth <= path.size
  require agrees(world, root.at(path, depth)) and is_allowed_at(root, path, depth, world.amount)
  require has_amount(world, root.at(path, depth), path[depth..], amount)
  claim is_allowed(root, path, amount)
  decreases path.size - depth

  category = root.at(path, depth)
  tally_is_sound(world, category)
  every_category_fits(root, path, depth)
  if depth < path.size {
    if category.children.by_name.position(path[depth]) is some(i) {
      siblings_are_sound(world, category, i)
      is_sound_from(root, world.parts[i], path, depth + 1, amount)
    } else {
      below_unlisted(root, path, depth + 1)
    }
  }
}

// Everything below a category that isn't listed has the same bounds as it does.
proof fn below_unlisted(root: Category, path: [Text], depth: Int) {
  require 0 <= depth <= path.size
  require identical(root.at(path, depth), blank) and root.least_at(path, depth) == 0
  claim identical(root.at(path, path.size), blank)
  claim root.least_at(path, path.size) == 0
  claim root.most_at(path, path.size) == root.most_at(path, depth)
  decreases path.size - depth

  if depth < path.size { below_unlisted(root, path, depth + 1) }
}

pub proof fn tally_is_sound(world: World, category: Category) {
  require agrees(world, category)
  claim category.tally.allows(world.amount)
  claim is_between(
    world.parts.sum(part => part.amount),
    category.tally.beneath,
    category.tally.ceiling_sum,
  )

  children = category.children.by_name.values()
  prove every i, part in world.parts { children[i].tally.allows(part.amount) } by {
    tally_is_sound(part, children[i])
  }

  sum_is_allowed(world.parts, children)
}

proof fn siblings_are_sound(world: World, category: Category, i: Int) {
  require agrees(world, category) and 0 <= i < world.parts.size

  spec child = category.children.by_name.values()[i].tally
  spec others = world.parts.sum(part => part.amount) - world.parts[i].amount
  claim child.allows(world.parts[i].amount)
  claim is_between(
    others,
    category.tally.beneath - child.floor(),
    category.tally.ceiling_sum - child.ceiling(),
  )

  children = category.children.by_name.values()
  prove every j, part in world.parts { children[j].tally.allows(part.amount) } by {
    tally_is_sound(part, children[j])
  }

  // The siblings obey the same law as a whole list of children does.
  sum_is_allowed(world.parts.without(i), children.without(i))
}

pub proof fn sum_is_allowed(parts: [World], children: [Category]) {
  require parts.size == children.size
  require every i, part in parts { children[i].tally.allows(part.amount) }

  spec floors = children.sum(child => child.tally.floor())
  spec ceilings = children.sum(child => child.tally.ceiling())
  claim ceilings >= 0 and is_between(parts.sum(part => part.amount), floors, ceilings)

  if parts.size > 0 {
    sum_is_allowed(parts[..parts.size - 1], children[..parts.size - 1])
  }
}

// Some world has each amount that's allowed.
proof fn is_tight(root: Category, path: [Text], amount: Int) {
  require is_allowed(root, path, amount) and amount <= no_limit
  claim could_be(root, path, amount)

  world = example_from(root, path, 0, amount)
  prove agrees(world, root) and has_amount(world, root, path, amount)
}

// Builds a world for the category at this depth, which has the amount at the end of the path.
spec fn example_from(root: Category, path: [Text], depth: Int, amount: Int) -> World {
  require 0 <= depth <= path.size and is_allowed(root, path, amount) and amount <= no_limit
  claim agrees(result, root.at(path, depth)) and is_allowed_at(root, path, depth, result.amount)
  claim has_amount(result, root.at(path, depth), path[depth..], amount)
  decreases path.size - depth

  category = root.at(path, depth)
  proof every_category_fits(root, path, depth)
  if depth == path.size { return example(category, amount) }

  least = root.least_at(path, depth)
  proof every_category_fits(root, path, depth + 1)
  proof siblings_add_up(category, path[depth])
  prove path[depth..][1..] == path[depth + 1..]
  i = category.children.by_name.position(path[depth]) else {
    proof below_unlisted(root, path, depth + 1)
    if category.tally.is_closed { return example(category, least) }
    return example(category, max(least, category.tally.beneath + amount))
  }

  prove identical(category.children.by_name.values()[i], root.at(path, depth + 1))
  part = example_from(root, path, depth + 1, amount)
  proof tally_is_sound(part, root.at(path, depth + 1))
  extra = part.amount - root.at(path, depth + 1).tally.floor()
  example_with(category, max(least, category.tally.beneath + extra), i, part)
}

// Builds a world in which the category holds this amount. What the children's floors leave is
// unlisted, or if the category is closed, is spread over them.
spec fn example(category: Category, amount: Int) -> World {
  require category.tally.allows(amount)
  require not category.tally.is_closed or amount <= category.tally.ceiling_sum
  claim agrees(result, category) and result.amount == amount
  claim category.tally.is_closed or result.unlisted() == amount - category.tally.beneath

  spare = if category.tally.is_closed { amount - category.tally.beneath } else { 0 }
  World { amount, parts: first_parts(category, category.children.by_name.size, spare) }
}

// The same, with one child's part given.
spec fn example_with(category: Category, amount: Int, i: Int, part: World) -> World {
  require 0 <= i < category.children.by_name.size
    and agrees(part, category.children.by_name.values()[i])

  spec given = category.children.by_name.values()[i].tally

  require category.tally.allows(amount)
  require amount - part.amount >= category.tally.beneath - given.floor()
  require not category.tally.is_closed
    or amount - part.amount <= category.tally.ceiling_sum - given.ceiling()

  claim agrees(result, category) and result.amount == amount and result.parts[i] == part

  children = category.children.by_name.values()
  floors = category.tally.beneath - children[i].tally.floor()
  spare = if category.tally.is_closed { amount - part.amount - floors } else { 0 }
  others = example_parts(children.without(i), spare)
  parts = others[..i] + [part] + others[i..]
  prove every j, each in parts { agrees(each, children[j]) }
  prove parts.sum(each => each.amount) == others.sum(each => each.amount) + part.amount
  World { amount, parts }
}

// How much more than their floors some children can hold.
spec fn total_width(children: [Category]) -> Int {
  children.sum(child => child.tally.ceiling()) - children.sum(child => child.tally.floor())
}

// Builds a part for each child, which together hold this much more than their floors.
pub spec fn example_parts(children: [Category], spare: Int) -> List<World> {
  require spare == 0 or 0 < spare <= total_width(children)
  claim result.size == children.size
  claim every i, child in children { agrees(result[i], child) }
  claim result.sum(part => part.amount) == children.sum(child => child.tally.floor()) + spare

  last = children.last() else return []
  extra = min(spare, last.tally.ceiling() - last.tally.floor())
  example_parts(children[..children.size - 1], spare - extra)
    + [example(last, last.tally.floor() + extra)]
}

// The same for the first few of a category's own children, which shows that the recursion ends.
spec fn first_parts(category: Category, count: Int, spare: Int) -> List<World> {
  require 0 <= count <= category.children.by_name.size
  require spare == 0 or 0 < spare <= total_width(category.children.by_name.values()[..count])
  claim result.size == count
  claim every i, part in result { agrees(part, category.children.by_name.value_at(i)) }
  claim result.sum(part => part.amount)
    == category.children.by_name.values()[..count].sum(child => child.tally.floor()) + spare

  if count == 0 { return [] }
  child = category.children.by_name.value_at(count - 1)
  extra = min(spare, child.tally.ceiling() - child.tally.floor())
  first_parts(category, count - 1, spare - extra) + [example(child, child.tally.floor() + extra)]
}
