// Follows a count of beehives whose figures arrive from the top down.

import totals { Totals }

// allow(may-not-terminate): it goes only as deep as the categories that main lists.
fn print_tree(hives: Totals, path: [Text]) {
  label = "  ".repeat(path.size) + (path.last() else "Country")
  var line = "{label.pad_end(14)}{hives.amount(path)}"
  if hives.unexplained(path) is some(remainder) and remainder > 0 {
    line.add(", {remainder} unexplained")
  }

  Console.print(line)
  for child in hives.children(path) { print_tree(hives, path + [child]) }
}

fn report(hives: Totals, news: Str) {
  Console.print(news)
  print_tree(hives, [])
  Console.print("")
}

fn main() {
  var hives = Totals.new()
  hives.state([], 1000)
  for region in ["East", "North", "South"] { hives.list([region]) }
  hives.close([])
  report(hives, "The national total comes first. There are exactly three regions.")

  hives.state(["North"], 400)
  hives.state(["South", "Bath"], 150)
  report(hives, "A region and a town report.")

  hives.state(["East"], 250)
  report(hives, "A second region reports, which forces the third.")

  hives.state(["South", "Wells"], 300) catch refusal {
    Console.print("Wells claims 300. {refusal}\n")
  }

  hives.state(["North"], 300)
  report(hives, "The North corrects its figure.")

  hives.withdraw(["East"])
  report(hives, "The East withdraws its figure, and the South is uncertain again.")
}
