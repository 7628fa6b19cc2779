import random
import ./program { Program }

test "a scope of any depth shows each variable once, from where it was last set" (seed: Int) {
  var rng = random.new(seed)
  var program = Program.new()
  var scopes = Scopes.new()
  var order = LineOrder.new()
  var scope = Scope.of(:line(3)), plain = List<(Variable, Location)>()
  for line in 0..4 {
    variable = program.declare("line", :number)
    order.insert(scopes.add_line(variable), none)
    if line < 3 { plain.push((variable, :line(u32(line)))) }
  }

  // The first variable to hide another may come at any depth.
  first_hiding = rng.below(2 * searched_slots)
  for slot in 0..first_hiding + 4 {
    variable = if slot >= first_hiding {
      plain[rng.below(if rng.chance(0.3) { 3 } else { plain.size })].0
    } else {
      program.declare("local", :number)
    }

    scope = scopes.bind(scope, variable)
    plain.retain(((other, _)) => other != variable)
    plain.push((variable, :local(u32(slot))))
    expect scopes.map_visible(scope, scope.lines(order), (seen, location) => (seen, location))
      == plain
  }

  for (variable, location) in plain { expect scopes.find(order, scope, variable) == location }
}
