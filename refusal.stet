// Decides whether an edit leaves the figures possible, and if not, says where and why.

import json
import unicode
import ./category { Category, Change, blank }
import ./proposal {
  Proposal, acceptable_fits, beneath_is_bounded, level_is_right, tally_after_is_right,
  unlistable_below,
}
import ./range { Range }
import ./tally { Span, ceiling_of }

pub type Reason =
  // The amount, the rounded value or an end of the range is below zero.
  | negative
  // The range's ends are the wrong way round.
  | least_above_greatest
  // The unit of a rounded figure is zero or negative.
  | unit_below_one
  // Nothing rounds to the value, since it isn't a multiple of its unit.
  | not_a_multiple
  // The amounts beneath the category would exceed its figure's greatest by this much.
  | exceeded(Int)
  // The category would be closed, with amounts beneath it that fall this far short of its figure's
  // least.
  | short(Int)
  // The category is closed, and doesn't list a child of this name.
  | closed_to(Text)
  // The least that the figures could add up to would be more than an Int can hold.
  | too_large
  // The category can't be renamed, since it isn't listed.
  | not_listed
  // The whole map can't be renamed, since it has no name.
  | no_name

// An edit that was refused, and so changed nothing. The category is the one whose rule would have
// been broken, which may be above the one that was edited.
pub data Refusal { category: List<Text>, reason: Reason }

Refusal is Shown {
  fn text(self) -> Text {
    name = if @category.is_empty() { whole_map } else { @category.map(printed).join(" > ") }
    match @reason {
      :negative => "{name}: an amount can't be negative"
      :least_above_greatest => "{name}: a range's least can't be above its greatest"
      :unit_below_one => "{name}: a rounded figure's unit can't be below 1"
      :not_a_multiple => "{name}: a rounded figure has to be a multiple of its unit"
      :exceeded(excess) => "{name}: the amounts beneath it would exceed its total by {excess}"
      :short(shortfall) =>
        "{name}: the amounts beneath it would fall {shortfall} short of its total"
      :closed_to(child) => "{name}: it's closed, and doesn't list {printed(child)}"
      :too_large => "{name}: the figures would add up to more than {Int.max_value()}"
      :not_listed => "{name}: it isn't listed"
      :no_name => "{name}: it has no name"
    }
  }
}

// A line that isn't a path, since one of its names is empty.
pub data MissingName { line: Text }

MissingName is Shown {
  fn text(self) -> Text { "the line {quoted(@line)} has a missing name" }
}

const whole_map = "the whole map"

// Puts a name in quotes if it could be missed, or be taken for another part of a refusal.
fn printed(name: Text) -> Text {
  is_plain = name != whole_map
    and not name.is_empty()
    and not name.starts_with(" ")
    and not name.ends_with(" ")
    and not has_hidden(name)
    and not name.bytes.any(byte => byte is '>' | ':' | '"')
  if is_plain { name } else { quoted(name) }
}

// Returns a JSON string that has no hidden character. JSON itself only has to escape a few of them.
fn quoted(text: Str) -> Text {
  var escaped = ""
  for char in json.quote(text).chars {
    if is_hidden(char) {
      for unit in "{char}".to_utf16() { escaped.add("\\u{Int(unit).hex(4)}") }
    } else {
      escaped.push_char(char)
    }
  }

  escaped
}

// Most names are ASCII, which is quicker to search, and where only the controls are hidden.
fn has_hidden(name: Str) -> Bool {
  if name.is_ascii() { name.has_controls() } else { name.chars.any(is_hidden) }
}

// Whether a reader could miss the character, or take it for a plain space or the end of the line.
fn is_hidden(char: Char) -> Bool {
  unicode.is_default_ignorable(char) or not unicode.is_printable(char)
}

// Fails unless a change at a path below this root would leave the figures possible. It works from
// the bottom up, so the first impossible category that it meets is the deepest.
pub fn check(root: Category, path: [Text], change: Change) fails Refusal {
  spec proposal = Proposal { root, path, change }
  claim succeeds == proposal.fits()
  claim succeeds == proposal.is_acceptable()
  claim if fails refusal { proposal.is_explained_by(refusal) }
  claim if fails Refusal { reason: :exceeded(_) | :short(_), .. } { not proposal.fits_from(0) }

  proof acceptable_fits(proposal)
  var ancestors = List<read Category>(), current: read Category = root
  ancestors.reserve(path.size)
  for depth, name in path {
    invariant identical(current, root.at(path, depth)) and root.can_list(path, depth)
    invariant ancestors.size == depth
    invariant every level in 0..depth { identical(ancestors[level], root.at(path, level)) }

    proof unlistable_below(root, path, depth + 1)
    ancestors.push(current)
    if current.children.by_name.get(name) is some(child) {
      current = child
    } else if current.tally.is_closed {
      fail Refusal { category: path[..depth], reason: :closed_to(name) }
    } else {
      current = blank
    }
  }

  proof tally_after_is_right(proposal)
  proof beneath_is_bounded(proposal, path.size)
  edited = current.tally_after(change)
  var span = fit(path, edited.figure, edited.inside())
  for depth, parent in reverse ancestors {
    invariant identical(current, root.at(path, depth)) and proposal.fits_from(depth)
    invariant span.floor == proposal.floor(depth) and span.ceiling == proposal.ceiling(depth)
    invariant span.floor <= current.tally.floor() + Int.max_value()

    proof level_is_right(proposal, depth)
    proof beneath_is_bounded(proposal, depth)
    others = parent.tally.beside(current.tally)
    inside = Span { floor: others.floor + span.floor, ceiling: others.ceiling + span.ceiling }
    span = fit(path[..depth], parent.tally.figure, inside)
    current = parent
  }

  if span.floor > Int.max_value() { fail Refusal { category: [], reason: :too_large } }
}

// Returns what a category could hold, given its figure and what could lie beneath it.
fn fit(category: [Text], figure: Range?, inside: Span) -> Span fails Refusal {
  proved require inside.ceiling >= 0
  proved require inside.floor <= Int.max_value() + (figure?.greatest else inside.floor)

  least = figure?.least else 0
  if figure?.greatest is some(greatest) and inside.floor > greatest {
    fail Refusal { category, reason: :exceeded(Int(inside.floor - greatest)) }
  }

  if inside.ceiling < least {
    fail Refusal { category, reason: :short(Int(least - inside.ceiling)) }
  }

  Span { floor: max(least, inside.floor), ceiling: min(ceiling_of(figure), inside.ceiling) }
}
