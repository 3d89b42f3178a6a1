// Recognizes conjectures that differ only in their labels, and in the order of steps and inputs. It
// can also compare just some of their objects, the goals, and ignore the steps that those don't
// need.
//
// Each object gets a color, which is a hash of its place in the conjecture, and the colors settle
// the order of each step's inputs. Conjectures are then compared step for step, and not by a hash,
// so different ones are never merged. If they don't match, that may be because some colors were
// tied, so the other orders that the colors allow are tried too.
import ./buffers { array_of, resized }
import ./conjecture { Conjecture, is_in_order, is_used_to_define }
import ./steps { Construction, Id, Step }

part proofs/canonical

// How to put a step's inputs in order. Its bits say whether to swap the first two, then the last
// two, and then the first two again.
pub type Swaps = u8 where it < 8

// They only swap inputs that can be swapped.
pub spec fn are_swaps_for(swaps: [Swaps], steps: [Step]) -> Bool {
  swaps.size == steps.size
    and every id in 0..steps.size { is_swap_for(swaps[id], steps[id].construction) }
}

// Each of the first one's objects has a partner in the second, which is made in the same way from
// the partners of its inputs.
pub spec fn are_partners(first: Conjecture, second: Conjecture, partners: [Id]) -> Bool {
  second.steps.size == first.steps.size
    and partners.size == first.steps.size
    and partners.get(first.point) == second.point
    and partners.get(first.curve) == second.curve
    and every id in 0..partners.size {
      partners[id] < second.steps.size
        and is_made_alike(first.steps[id], second.steps[partners[id]], partners)
    }
}

pub spec fn is_made_alike(step: Step, other: Step, partners: [Id]) -> Bool {
  [a, b, c] = step.slots
  count = step.construction.inputs.size
  if step.construction != other.construction or not step.is_before(partners.size) { return false }
  if count == 0 { return true }
  (p, q, r) = (partners[a], partners[b], partners[c])
  [x, y, z] = other.slots
  if count == 1 { return p == x }
  if count == 2 {
    return (p == x and q == y) or (step.construction.can_swap(0, 1) and p == y and q == x)
  }

  (p == x and q == y and r == z)
    or (step.construction.can_swap(1, 2) and p == x and q == z and r == y)
    or (step.construction.can_swap(0, 1)
      and ((p == y and q == x and r == z)
        or (p == y and q == z and r == x)
        or (p == z and q == x and r == y)
        or (p == z and q == y and r == x)))
}

// They differ only in their labels, and in the order of their steps and of inputs that can swap.
pub spec fn is_repeat_of(first: Conjecture, second: Conjecture) -> Bool {
  opaque

  any partners: List<Id> { are_partners(first, second, partners) }
}

// Its inputs have partners, and its own is made in the same way from those. An object has no
// partner if the list gives it an id that the second steps don't have.
spec fn is_settled(first: [Step], second: [Step], partners: [Id], id: Int) -> Bool {
  0 <= id < first.size
    and partners.size == first.size
    and partners[id] < second.size
    and has_known_inputs(first[id], partners, second.size)
    and is_made_alike(first[id], second[partners[id]], partners)
}

// The goals have partners that are made alike. So do their inputs, and so on all the way back.
spec fn are_matched(first: [Step], goals: [Id], second: [Step], partners: [Id]) -> Bool {
  partners.size == first.size
    and (every goal in goals { goal < first.size and partners[goal] < second.size })
    and every id in 0..first.size {
      partners[id] >= second.size or is_settled(first, second, partners, id)
    }
}

spec fn is_one_to_one(partners: [Id], count: Int) -> Bool {
  every j in 0..partners.size {
    every i in 0..j { partners[j] >= count or partners[i] != partners[j] }
  }
}

// The steps that the two sets of goals need match one to one. The goals may come in any order.
pub spec fn are_constructed_alike(
  first: [Step],
  first_goals: [Id],
  second: [Step],
  second_goals: [Id],
) -> Bool {
  opaque

  any partners: List<Id> {
    are_matched(first, first_goals, second, partners)
      and is_one_to_one(partners, second.size)
      and is_permutation(first_goals.map(goal => partners.get(goal) else 0), second_goals)
  }
}

// What the colors need to know about a construction, for each of a step's three slots.
data Layout {
  weights: [u64; 3],    // the same for inputs that can be swapped, and zero if there's no input
  can_swap: [Bool; 2],  // with the next
}

fn Layout.of(construction: Construction) -> Layout {
  count = construction.inputs.size
  can_swap: [Bool; 2] = array_of(slot => slot + 1 < count and construction.can_swap(slot, slot + 1))
  second: u64 = if can_swap[0] { 0 } else { 1 }
  roles: [u64; 3] = [0, second, if can_swap[1] { second } else { 2 }]
  weights: [u64; 3] = array_of(slot => if slot < count { mix(7, roles[slot]) | 1 } else { 0 })
  Layout { weights, can_swap }
}

const layouts: [Layout; Construction.all.size] =
  array_of(index => Layout.of(Construction.all[index]))

fn mix(color: u64, other: u64) -> u64 { scramble(color *% 0x9e37_79b9_7f4a_7c15 +% other) }

fn scramble(number: u64) -> u64 {
  mixed = (number +% 1) *% 0xbf58_476d_1ce4_e5b9
  mixed ^ (mixed >> 29)
}

// It keeps its buffers from one conjecture to the next.
pub type Colorer { colors: List<u64> = [], from_users: List<u64> = [] }

pub fn Colorer.new() -> Colorer { Colorer {} }

// Returns a hash that goals which are constructed alike have in common.
pub fn Colorer.hash(edit self, steps: [Step], goals: [Id]) -> u32 {
  edit colors = resized(edit @colors, steps.size, 0)
  edit from_users = resized(edit @from_users, steps.size, 0)
  u32(scramble(paint(steps, goals, edit colors, edit from_users)) >> 32)
}

// Finds each step's swaps, and returns the hash.
pub fn Colorer.find_swaps(edit self, steps: [Step], goals: [Id], edit swaps: List<Swaps>) -> u32 {
  claim are_swaps_for(swaps, steps)

  hash = @hash(steps, goals)
  edit found = resized(edit swaps, steps.size, 0)
  sort_inputs(steps, @colors, edit found)
  hash
}

// Mixes each object's color with those of its inputs, then with those of the steps that use it, and
// then with its inputs' again. Returns the sum of the colors that the goals need.
fn paint(steps: [Step], goals: [Id], edit colors: [u64], edit from_users: [u64]) -> u64 {
  require colors.size == steps.size, from_users.size == steps.size

  for id, step in steps {
    var sum = u64(Int(step.construction))
    weights = layouts[Int(step.construction)].weights
    for slot in 0..3 { sum +%= weights[slot] *% colors[step.slots[slot]] }
    colors[id] = scramble(sum)
    from_users[id] = 0
  }

  // A step that isn't needed gets nothing from its users, and passes nothing on.
  for goal in goals { from_users[goal] +%= 1 }
  for id, step in reverse steps {
    color = if from_users[id] == 0 { 0 } else { scramble(colors[id] +% from_users[id]) }
    colors[id] = color
    weights = layouts[Int(step.construction)].weights
    for slot in 0..3 { from_users[step.slots[slot]] +%= weights[slot] *% color }
  }

  var total: u64 = 0
  for id, step in steps {
    var sum = colors[id]
    weights = layouts[Int(step.construction)].weights
    for slot in 0..3 { sum +%= weights[slot] *% colors[step.slots[slot]] }
    colors[id] = scramble(sum)
    if from_users[id] != 0 { total +%= colors[id] }
  }

  total
}

fn sort_inputs(steps: [Step], colors: [u64], edit swaps: [Swaps]) {
  require swaps.size == steps.size
  claim are_swaps_for(swaps, steps)

  for id, step in steps {
    [front, back] = layouts[Int(step.construction)].can_swap
    (a, b) = (colors[step.slots[0]], colors[step.slots[1]])
    first = front & (a > b)
    swaps[id] = u8(Int(first))
    if not back { continue }

    // If all three can be swapped, this is a bubble sort.
    c = colors[step.slots[2]]
    middle = if first { a } else { b }
    second = middle > c
    third = front & (min(a, b) > c)
    swaps[id] = u8(Int(first) + 2 * Int(second) + 4 * Int(third))
  }
}

// For each Swaps, the slot that each input comes from.
const orders: [[u8; 3]; 8] = array_of(swaps => {
  var order: [u8; 3] = [0, 1, 2]
  for bit, slot in [0, 1, 0] {
    if (swaps >> bit) % 2 == 1 { order.swap(slot, slot + 1) }
  }

  order
})

// One side of a comparison.
data Side { steps: [Step], goals: [Id], swaps: [Swaps] }

// Says whether two lists of goals need the same steps, once their inputs are in order.
fn have_same_steps(first: Side, second: Side, edit partners: List<Id>) -> Bool {
  require first.goals.size == second.goals.size
  spec is_usual = first.is_usual() and second.is_usual()
  claim if result and is_usual { match_in_order(first, second, partners) }

  // Going backward, we reach each object after something that uses it has found its partner.
  unknown = u32(second.steps.size)
  partners.clear()
  partners.grow_to(first.steps.size, unknown)
  for i, goal in first.goals {
    if partners[goal] != unknown and partners[goal] != second.goals[i] { return false }
    partners[goal] = second.goals[i]
  }

  for id, step in reverse first.steps {
    invariant not is_usual or are_paired(first.goals, second.goals, partners)
    invariant not is_usual or every done in id..first.steps.size {
      partners[done] == unknown or is_settled(first.steps, second.steps, partners, done)
    }

    spec before = partners
    partner = copy partners[id]
    if partner == unknown { continue }
    other = second.steps[partner]
    if step.construction != other.construction { return false }
    order = orders[first.swaps[id]]
    other_order = orders[second.swaps[partner]]
    for position in 0..step.construction.inputs.size {
      invariant is_filled_in(before, partners, unknown)
      invariant not is_usual or every later in id..before.size { partners[later] == before[later] }
      invariant not is_usual or every done in 0..position {
        partners.get(step.slots[order[done]]) == other.slots[other_order[done]]
      }

      edit found = partners[step.slots[order[position]]]
      wanted = other.slots[other_order[position]]
      if (found != unknown) & (found != wanted) { return false }
      found = wanted
    }

    proof if is_usual {
      settles(step, other, first.swaps[id], second.swaps[partner], partners, unknown)
    }
  }

  true
}

fn Side.colors(self) -> List<u64> {
  var colors = List.filled(@steps.size, u64(0)), from_users = List.filled(@steps.size, u64(0))
  _ = paint(@steps, @goals, edit colors, edit from_users)
  colors
}

// One Swaps for each order that a step's inputs can be in.
table ways_to_swap(front: Bool, back: Bool) -> [Swaps] {
  false | false => [0]
  true  | false => [0, 1]
  false | true  => [0, 2]
  true  | true  => [0, 1, 2, 3, 6, 7]
}

// Part of a match between two conjectures. The steps from `left` on have their swaps.
data Guess { left: Size, swaps: List<Swaps>, partners: List<Id?> }

// Looks for swaps that put the first one's inputs in the same order as the second's.
fn matching_swaps(first: Side, second: Side) -> List<Swaps>? {
  claim if result is some(swaps) { are_swaps_for(swaps, first.steps) }

  size = first.steps.size
  (colors, other_colors) = (first.colors(), second.colors())
  var start = Guess { left: size, swaps: List.filled(size, 0), partners: List.filled(size, none) }
  for i, goal in first.goals { start.partners[goal] = second.goals[i] }

  var guesses: List<Guess> = [start]
  while guesses.pop() is some(guess) {
    invariant every each in guesses { are_swaps_for(each.swaps, first.steps) }

    if guess.left == 0 { return guess.swaps }
    id = guess.left - 1
    partner = guess.partners[id] else {
      guesses.push(Guess { ..guess, left: id })  // The goals don't need this step.
      continue
    }

    (step, other) = (first.steps[id], second.steps[partner])
    if step.construction != other.construction { continue }

    [front, back] = layouts[Int(step.construction)].can_swap
    for swaps in ways_to_swap(front, back) {
      var next = Guess { ..guess, left: id }, fits = true
      next.swaps[id] = swaps
      for position in 0..step.construction.inputs.size {
        input = step.slots[orders[swaps][position]]
        wanted = other.slots[orders[second.swaps[partner]][position]]
        fits &= colors[input] == other_colors[wanted]
          and (next.partners[input] else wanted) == wanted
        next.partners[input] = wanted
      }

      if fits { guesses.push(next) }
    }
  }

  none
}

fn can_match(first: Side, second: Side, edit partners: List<Id>) -> Bool {
  claim if result and first.is_usual() and second.is_usual() {
    match_in_order(first, second, partners)
  }

  have_same_steps(first, second, edit partners)
    or (matching_swaps(first, second) is some(swaps)
      and have_same_steps(Side { ..first, swaps }, second, edit partners))
}

// Says whether two conjectures differ only in their labels and order. Neither can have a step that
// it doesn't need. `partners` is only scratch space.
pub fn says_the_same(
  first: Conjecture,
  first_swaps: [Swaps],
  second: Conjecture,
  second_swaps: [Swaps],
  edit partners: List<Id>,
) -> Bool {
  spec is_usual = first.is_well_formed()
    and second.is_well_formed()
    and are_swaps_for(first_swaps, first.steps)
    and are_swaps_for(second_swaps, second.steps)
  claim if result and is_usual { is_repeat_of(first, second) }

  if first.steps.size != second.steps.size { return false }
  (goals, others) = ([first.point, first.curve], [second.point, second.curve])
  one = Side { steps: first.steps, goals, swaps: first_swaps }
  other = Side { steps: second.steps, goals: others, swaps: second_swaps }
  if not can_match(one, other, edit partners) { return false }

  proof if is_usual { match_is_repeat(first, second, partners) }
  true
}

// Compares goals that may come in any order. It keeps its buffers from one use to the next.
pub type GoalMatcher {
  first_colorer: Colorer = Colorer(),
  second_colorer: Colorer = Colorer(),
  first_swaps: List<Swaps> = [],
  second_swaps: List<Swaps> = [],
  partners: List<Id> = [],
}

pub fn GoalMatcher.new() -> GoalMatcher { GoalMatcher {} }

pub fn GoalMatcher.are_alike(
  edit self,
  first: [Step],
  first_goals: [Id],
  second: [Step],
  second_goals: [Id],
) -> Bool {
  require first_goals.size == second_goals.size
  claim if result and are_goals_in(first, first_goals) and are_goals_in(second, second_goals) {
    are_constructed_alike(first, first_goals, second, second_goals)
  }

  _ = @first_colorer.find_swaps(first, first_goals, edit @first_swaps)
  _ = @second_colorer.find_swaps(second, second_goals, edit @second_swaps)
  var goals = copy second_goals
  for number in 0..factorial(goals.size) {
    goals.copy_from(second_goals)
    reorder(edit goals, number)
    var colors_fit = true
    for i, goal in goals {
      colors_fit &= @first_colorer.colors[first_goals[i]] == @second_colorer.colors[goal]
    }

    one = Side { steps: first, goals: first_goals, swaps: @first_swaps }
    other = Side { steps: second, goals, swaps: @second_swaps }
    if colors_fit
        and can_match(one, other, edit @partners)
        and share_no_partner(@partners, second.size) {
      return true
    }
  }

  false
}

fn factorial(count: Size) -> Size {
  if count == 0 { 1 } else { count * factorial(count - 1) }
}

// Each number below the factorial of their count gives another order.
fn reorder(edit ids: [Id], number: Size) {
  claim is_permutation(ids, old ids)

  var rest = number
  for last in 1..ids.size {
    ids.swap(last, rest % (last + 1))
    rest /= last + 1
  }
}

// Two steps can be made alike, so a match may have given them one partner.
fn share_no_partner(partners: [Id], count: Size) -> Bool {
  claim if result { is_one_to_one(partners, count) }

  var is_taken = List.filled(count, false)
  for partner in partners {
    if partner < count and replace(edit is_taken[partner], true) { return false }
  }

  true
}
