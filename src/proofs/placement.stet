// Why the placements that a Walker lists are just the ways that members spell words.
part of placement

spec data Context { words: Trie, members: Family, fields: Fields }

// A word that has been recorded, by the node that it ends at.
spec data Listed { node: Int, placements: List<Placement> }

spec fn are_allowing(members: Family, letter: Letter, squares: Squares) -> Bool {
  every square in 0..max_squares {
    has_bit(squares, square) == (square < members.allowed.size and members.allows(square, letter))
  }
}

spec fn is_need(members: Family, field: Field, letter: Letter, need: Placement) -> Bool {
  choices = members.allowed.get(field.square) else 0
  not grid.has_letter(choices, letter)
    or need == field.with_value(1 + grid.position_of(choices, letter))
}

spec fn are_needs(
  members: Family,
  fields: Fields,
  letter: Letter,
  needs: [Placement; max_squares],
) -> Bool {
  every field in fields.list { is_need(members, field, letter, needs[field.square]) }
    and every square in 0..max_squares {
      needs[square] == 0 or any field in fields.list { field.square == square }
    }
}

// What it takes to continue trails with one letter.
spec data Stepper {
  neighbors: [Squares; max_squares],
  targets: Squares,
  needs: [Placement; max_squares],
}

spec fn Walker.stepper(self, letter: Letter) -> Stepper {
  Stepper { neighbors: @neighbors, targets: @allowing[letter], needs: @needs[letter] }
}

spec fn Stepper.is_for(self, context: Context, letter: Letter) -> Bool {
  opaque
  context.fields.is_for(context.members)
    and context.members.shape.has_neighbors(@neighbors)
    and are_allowing(context.members, letter, @targets)
    and are_needs(context.members, context.fields, letter, @needs)
}

spec fn Context.has_tables(
  self,
  neighbors: [Squares; max_squares],
  allowing: [Squares; alphabet_size],
  needs: [[Placement; max_squares]; alphabet_size],
) -> Bool {
  every letter: Letter {
    Stepper { neighbors, targets: allowing[letter], needs: needs[letter] }.is_for(self, letter)
  }
}

spec fn Walker.is_thorough(self) -> Bool { not @is_sampling and @steps_left >= 0 }

spec fn Walker.goes_on_from(self, earlier: Walker, end: Int) -> Bool {
  @context == earlier.context
    and @is_sampling == earlier.is_sampling
    and @steps_left <= earlier.steps_left
    and earlier.listed.is_prefix_of(@listed)
    and 0 <= end <= min(@trails.size, earlier.trails.size)
    and @trails[..end] == earlier.trails[..end]
}

spec fn Stepper.step(self, trail: Trail, square: Square) -> Trail {
  visited = trail.visited | shape.only(square)
  Trail {
    placement: trail.placement | @needs[square],
    visited,
    reach: @neighbors[square] & ~visited,
  }
}

spec fn Stepper.turns(self, trail: Trail, squares: Squares, longer: Trail) -> Bool {
  opaque
  any square in 0..max_squares { has_bit(squares, square) and longer == @step(trail, square) }
}

// Each way to continue the `own` trails has been taken, or else is waiting.
spec fn Stepper.is_midway(self, own: [Trail], stepped: [Trail], waiting: [Trail]) -> Bool {
  opaque
  every longer: Trail {
    (any trail in own { @turns(trail, trail.reach & @targets, longer) })
      == (stepped.has(longer) or any trail in waiting { @turns(trail, trail.reach, longer) })
  }
}

spec fn Trail.with_reach(self, reach: Squares) -> [Trail] {
  if reach == 0 { [] } else { [Trail { ..self, reach }] }
}

proof fn reach_is_narrowed(
  stepper: Stepper,
  trail: Trail,
  reach: Squares,
  waiting: [Trail],
  longer: Trail,
) {
  claim (any each in waiting + trail.with_reach(reach) { stepper.turns(each, each.reach, longer) })
    == (stepper.turns(trail, reach, longer)
      or any each in waiting { stepper.turns(each, each.reach, longer) })
}

proof fn trail_is_queued(
  stepper: Stepper,
  own: [Trail],
  earlier: [Trail],
  waiting: [Trail],
  waiting_after: [Trail],
) {
  spec trail = own[earlier.size]

  require own.size == earlier.size + 1,
    earlier.is_prefix_of(own),
    stepper.is_midway(earlier, [], waiting)
  require waiting_after == waiting + trail.with_reach(trail.reach & stepper.targets)

  claim stepper.is_midway(own, [], waiting_after)

  prove every longer: Trail {
    (any each in own { stepper.turns(each, each.reach & stepper.targets, longer) })
      == any each in waiting_after { stepper.turns(each, each.reach, longer) }
  } by {
    reach_is_narrowed(stepper, trail, trail.reach & stepper.targets, waiting, longer)
  }
}

proof fn trail_steps(
  stepper: Stepper,
  own: [Trail],
  stepped: [Trail],
  waiting: [Trail],
  stepped_after: [Trail],
  waiting_after: [Trail],
) {
  spec trail = waiting[0]
  spec others = trail.reach & (trail.reach -% 1)

  require waiting.size > 0,
    0 <= trail.reach.trailing_zeros() < max_squares,
    stepper.is_midway(own, stepped, waiting)
  require stepped_after == stepped + [stepper.step(trail, trail.reach.trailing_zeros())]
  require waiting_after == waiting[1..] + trail.with_reach(others)

  claim stepper.is_midway(own, stepped_after, waiting_after)

  bit_set.lowest_bit(trail.reach)
  prove every longer: Trail {
    (stepped.has(longer) or any each in waiting { stepper.turns(each, each.reach, longer) })
      == (stepped_after.has(longer)
        or any each in waiting_after { stepper.turns(each, each.reach, longer) })
  } by {
    reach_is_narrowed(stepper, trail, others, waiting[1..], longer)
    prove stepper.turns(trail, trail.reach, longer)
      == (stepper.turns(trail, others, longer)
        or longer == stepper.step(trail, trail.reach.trailing_zeros()))
  }

  unfold stepper.is_midway(own, stepped, waiting)
}

spec fn Context.has_placement(self, board: Grid, needed: Placement) -> Bool {
  @members.has(board) and has_letters(@fields, @members, board, needed)
}

spec fn Context.is_word(self, node: Int) -> Bool {
  @words.nodes.get(node) is some(found) and found.is_word()
}

// Each member that has this placement spells the node's word.
spec fn Context.is_spelling(self, needed: Placement, node: Int) -> Bool {
  opaque
  @fields.hold(needed) and every board: Grid {
    if @has_placement(board, needed) { scores_for(@words, board, node) }
  }
}

spec fn Context.has_listed(self, listed: [Listed], found: [Placement], word_ends: [u32]) -> Bool {
  opaque
  listed.size == word_ends.size
    and start_of(word_ends, word_ends.size) == found.size
    and every needed in found { @fields.hold(needed) }
    and every i, word in listed {
      start_of(word_ends, i) <= word_ends[i] <= found.size
        and word.placements == found[start_of(word_ends, i)..word_ends[i]]
        and every needed in word.placements { @is_spelling(needed, word.node) }
    }
}

spec fn Context.is_recorded(self, listed: [Listed], board: Grid, target: Int) -> Bool {
  opaque
  any word in listed {
    word.node == target and any needed in word.placements { @has_placement(board, needed) }
  }
}

spec fn Context.has_spellings(self, listed: [Listed], trails: [Trail], node: Int) -> Bool {
  every trail in trails {
    every board: Grid {
      if @has_placement(board, trail.placement) { @is_recorded(listed, board, node) }
    }
  }
}

proof fn member_has_empty_placement(fields: Fields, members: Family, board: Grid) {
  claim has_letters(fields, members, board, 0)
}

proof fn word_is_listed(
  context: Context,
  listed: [Listed],
  found: [Placement],
  word_ends: [u32],
  trails: [Trail],
  node: Int,
  kept: [Placement],
) {
  spec longer = listed + [Listed { node, placements: kept }]
  spec ends = word_ends + [u32(found.size + kept.size)]

  require context.has_listed(listed, found, word_ends), found.size + kept.size <= u32.max_value()
  require every trail in trails { context.is_spelling(trail.placement, node) }
  require every needed in kept {
    any trail in trails { trail.placement == needed }
  }

  require kept.has(0) or every trail in trails { kept.has(trail.placement) }

  claim context.has_listed(longer, found + kept, ends)
  claim every trail in trails {
    every board: Grid {
      if context.has_placement(board, trail.placement) { context.is_recorded(longer, board, node) }
    }
  } by {
    member_has_empty_placement(context.fields, context.members, board)
  }
}

// Says whether a trail goes on to a word by way of this square, in this member.
spec fn Trail.leads(
  self,
  context: Context,
  node: Node,
  board: Grid,
  square: Int,
  target: Int,
) -> Bool {
  context.has_placement(board, @placement)
    and context.is_word(target)
    and has_bit(@reach, square)
    and leads_to(context.words, board, node, @visited, square, target)
}

spec data Case { board: Grid, square: Square, target: Int }

spec fn Trail.is_sound(self, context: Context, node: Node) -> Bool {
  opaque
  context.fields.hold(@placement)
    and @visited & @reach == 0
    and every field in context.fields.list {
      has_bit(@visited, field.square) or field.value_in(@placement) == 0
    }
    and every case: Case {
      if @leads(context, node, case.board, case.square, case.target) {
        scores_for(context.words, case.board, case.target)
      }
    }
}

// Each word that the trails go on to by this letter has been recorded.
spec fn Context.covers(
  self,
  listed: [Listed],
  trails: [Trail],
  node: Node,
  letter: Letter,
) -> Bool {
  opaque
  every trail in trails {
    every case: Case {
      if trail.leads(self, node, case.board, case.square, case.target)
          and case.board.letters.get(case.square) == letter {
        @is_recorded(listed, case.board, case.target)
      }
    }
  }
}

proof fn walk_starts(context: Context) {
  claim first_trail.is_sound(context, context.words.nodes[0])

  prove every case: Case {
    if first_trail.leads(context, context.words.nodes[0], case.board, case.square, case.target) {
      scores_for(context.words, case.board, case.target)
    }
  } by {
    rules.walk_follows_the_rules(context.words, case.board, case.target)
  }
}

proof fn other_letters_are_covered(
  context: Context,
  listed: [Listed],
  trails: [Trail],
  node: Node,
) {
  claim every letter: Letter {
    grid.has_letter(node.next_letters(), letter) or context.covers(listed, trails, node, letter)
  }
}

proof fn unreachable_letter_is_covered(
  context: Context,
  listed: [Listed],
  trails: [Trail],
  node: Node,
  letter: Letter,
  stepper: Stepper,
  reach: Squares,
) {
  require stepper.is_for(context, letter), every trail in trails { trail.reach & ~reach == 0 }
  claim if stepper.targets & reach == 0 { context.covers(listed, trails, node, letter) } by {
    unfold stepper.is_for(context, letter)
    unfold context.covers(listed, trails, node, letter)
  }
}

proof fn record_is_kept(
  context: Context,
  listed: [Listed],
  longer: [Listed],
  board: Grid,
  target: Int,
) {
  require listed.is_prefix_of(longer)
  claim if context.is_recorded(listed, board, target) { context.is_recorded(longer, board, target) }
}

proof fn cover_is_kept(
  context: Context,
  listed: [Listed],
  longer: [Listed],
  trails: [Trail],
  node: Node,
) {
  require listed.is_prefix_of(longer)
  claim every letter: Letter {
    if context.covers(listed, trails, node, letter) { context.covers(longer, trails, node, letter) }
  } by {
    prove every case: Case {
      if context.is_recorded(listed, case.board, case.target) {
        context.is_recorded(longer, case.board, case.target)
      }
    }
  }
}

pub proof fn one_choice(choices: family.Choices, a: Letter, b: Letter) {
  require choices.is_power_of_two(), grid.has_letter(choices, a), grid.has_letter(choices, b)
  claim a == b
}

// A member has a longer trail's placement if it has the shorter one's, and the letter too.
proof fn step_needs_letter(
  context: Context,
  stepper: Stepper,
  trail: Trail,
  node: Node,
  square: Square,
  letter: Letter,
) {
  spec longer = stepper.step(trail, square)

  require stepper.is_for(context, letter),
    trail.is_sound(context, node),
    has_bit(trail.reach & stepper.targets, square)

  claim square < context.members.allowed.size and not has_bit(trail.visited, square)
  claim context.fields.hold(longer.placement)
  claim every field in context.fields.list {
    has_bit(longer.visited, field.square) or field.value_in(longer.placement) == 0
  }

  claim every board: Grid {
    context.has_placement(board, longer.placement)
      == (context.has_placement(board, trail.placement) and board.letters[square] == letter)
  }

  unfold stepper.is_for(context, letter)
  unfold trail.is_sound(context, node)
  (fields, members) = (context.fields, context.members)
  choices = members.allowed[square]
  prove not has_bit(trail.visited, square) and has_bit(stepper.targets, square)
  if fields.list.find_where(field => field.square == square) is some(at) {
    value = 1 + grid.position_of(choices, letter)
    letter_is_in_range(fields.list[at], members, letter)
    value_is_placed(fields, at, value, trail.placement)
    prove every i, field in fields.list { (i == at) == (field.square == square) }
    prove every board: Grid {
      if members.has(board) {
        context.has_placement(board, longer.placement)
          == (context.has_placement(board, trail.placement) and board.letters[square] == letter)
      }
    } by {
      grid.positions_are_in_order(choices, letter, board.letters[square])
      grid.positions_are_in_order(choices, board.letters[square], letter)
      unfold has_letters(fields, members, board, longer.placement)
      unfold has_letters(fields, members, board, trail.placement)
    }
  } else {
    prove longer.placement == trail.placement and choices.is_power_of_two()
    prove every board: Grid {
      if members.has(board) { board.letters[square] == letter }
    } by {
      one_choice(choices, letter, board.letters[square])
    }
  }
}

// What a trail leads to by a square is its child, and what the longer trail leads to.
proof fn step_leads_on(
  context: Context,
  stepper: Stepper,
  trail: Trail,
  node: Node,
  letter: Letter,
  case: Case,
) {
  spec longer = stepper.step(trail, case.square)
  spec child = context.words.nodes[node.child(letter)]

  require stepper.is_for(context, letter),
    trail.is_sound(context, node),
    has_bit(trail.reach & stepper.targets, case.square)
  require node.has(letter), node.child(letter) < context.words.nodes.size

  claim (trail.leads(context, node, case.board, case.square, case.target)
      and case.board.letters.get(case.square) == letter)
    == (context.has_placement(case.board, longer.placement)
      and context.is_word(case.target)
      and (case.target == node.child(letter) or any next in 0..max_squares {
        longer.leads(context, child, case.board, next, case.target)
      }))

  step_needs_letter(context, stepper, trail, node, case.square, letter)
  prove has_bit(trail.reach, case.square)
  prove every next in 0..max_squares {
    has_bit(longer.reach, next)
      == (context.members.shape.touches(case.square, next) and not has_bit(longer.visited, next))
  }

  rules.only_allowed_steps_lead(context.words, case.board, child, longer.visited, case.target)
  unfold leads_to(context.words, case.board, node, trail.visited, case.square, case.target)
}

proof fn step_is_sound(
  context: Context,
  stepper: Stepper,
  trail: Trail,
  node: Node,
  square: Square,
  letter: Letter,
) {
  spec longer = stepper.step(trail, square)
  spec child = context.words.nodes[node.child(letter)]

  require stepper.is_for(context, letter),
    trail.is_sound(context, node),
    has_bit(trail.reach & stepper.targets, square)
  require node.has(letter), node.child(letter) < context.words.nodes.size

  claim longer.is_sound(context, child)
  claim if child.is_word() { context.is_spelling(longer.placement, node.child(letter)) }

  step_needs_letter(context, stepper, trail, node, square, letter)
  prove every case: Case {
    if longer.leads(context, child, case.board, case.square, case.target) {
      scores_for(context.words, case.board, case.target)
    }
  } by {
    step_leads_on(context, stepper, trail, node, letter, Case { ..case, square })
  }

  prove every board: Grid {
    if child.is_word() and context.has_placement(board, longer.placement) {
      scores_for(context.words, board, node.child(letter))
    }
  } by {
    step_leads_on(context, stepper, trail, node, letter, Case {
      board,
      square,
      target: node.child(letter),
    })
  }
}

proof fn longer_trails_are_sound(
  context: Context,
  stepper: Stepper,
  own: [Trail],
  longer: [Trail],
  node: Node,
  letter: Letter,
) {
  spec child = context.words.nodes[node.child(letter)]

  require stepper.is_for(context, letter), stepper.is_midway(own, longer, [])
  require every trail in own { trail.is_sound(context, node) }
  require node.has(letter), node.child(letter) < context.words.nodes.size

  claim every each in longer {
    each.is_sound(context, child)
      and (not child.is_word() or context.is_spelling(each.placement, node.child(letter)))
  } by {
    prove every trail in own {
      if stepper.turns(trail, trail.reach & stepper.targets, each) {
        each.is_sound(context, child)
          and (not child.is_word() or context.is_spelling(each.placement, node.child(letter)))
      }
    } by {
      unfold stepper.turns(trail, trail.reach & stepper.targets, each)
      if range_list(0, max_squares).first_where(
        square => has_bit(trail.reach & stepper.targets, square)
          and each == stepper.step(trail, square)
      ) is some(square) {
        step_is_sound(context, stepper, trail, node, square, letter)
      }
    }
  }
}

proof fn letter_is_covered(
  context: Context,
  stepper: Stepper,
  between: [Listed],
  listed: [Listed],
  own: [Trail],
  longer: [Trail],
  node: Node,
  letter: Letter,
) {
  spec child = context.words.nodes[node.child(letter)]

  require stepper.is_for(context, letter), stepper.is_midway(own, longer, [])
  require every trail in own { trail.is_sound(context, node) }
  require node.has(letter),
    node.child(letter) < context.words.nodes.size,
    between.is_prefix_of(listed)
  require not child.is_word() or context.has_spellings(between, longer, node.child(letter))
  require every next: Letter { context.covers(listed, longer, child, next) }

  claim context.covers(listed, own, node, letter)

  prove every trail in own {
    every case: Case {
      if trail.leads(context, node, case.board, case.square, case.target)
          and case.board.letters.get(case.square) == letter {
        context.is_recorded(listed, case.board, case.target)
      }
    }
  } by {
    step_leads_on(context, stepper, trail, node, letter, case)
    stepped = stepper.step(trail, case.square)
    prove longer.has(stepped) by {
      unfold stepper.turns(trail, trail.reach & stepper.targets, stepped)
    }

    record_is_kept(context, between, listed, case.board, case.target)
    prove every next in 0..max_squares {
      if stepped.leads(context, child, case.board, next, case.target) {
        context.is_recorded(listed, case.board, case.target)
      }
    } by {
      covered_trail_is_recorded(context, listed, longer, stepped, child, Case {
        ..case,
        square: next,
      })
    }
  }
}

proof fn covered_trail_is_recorded(
  context: Context,
  listed: [Listed],
  trails: [Trail],
  trail: Trail,
  node: Node,
  case: Case,
) {
  require every letter: Letter { context.covers(listed, trails, node, letter) }
  require trails.has(trail), trail.leads(context, node, case.board, case.square, case.target)
  claim context.is_recorded(listed, case.board, case.target)
}

pub proof fn code_agrees(fields: Fields, members: Family, board: Grid, needed: Placement) {
  require fields.suit(members), members.has(board), fields.hold(needed)
  claim fields.agree(fields.code_of(members, board), needed)
    == has_letters(fields, members, board, needed)

  code_has_letters(fields, members, board)
  fields_agree_one_by_one(fields, fields.code_of(members, board), needed)
}

spec fn Context.has_all(self, listed: [Listed], found: Placements) -> Bool {
  found.fields == @fields
    and @fields.is_for(@members)
    and @has_listed(listed, found.all, found.word_ends)
    and every letter: Letter { @covers(listed, [first_trail], @words.nodes[0], letter) }
}

// Returns the number of the first word that a member has a placement of, and that ends at a node.
spec fn Context.number_of(self, listed: [Listed], board: Grid, node: Int) -> Int {
  listed.find_where(
    word => word.node == node and word.placements.any(needed => @has_placement(board, needed))
  ) else -1
}

proof fn word_is_had(
  context: Context,
  listed: [Listed],
  found: Placements,
  board: Grid,
  node: Int,
) {
  spec number = context.number_of(listed, board, node)

  require context.has_all(listed, found),
    context.members.has(board),
    scores_for(context.words, board, node)

  claim 0 <= number < found.word_ends.size and listed[number].node == node
  claim found.has_word(context.fields.code_of(context.members, board), number)
  claim any needed in found.all {
    context.has_placement(board, needed) and context.is_spelling(needed, node)
  }

  rules.walk_follows_the_rules(context.words, board, node)
  root = context.words.nodes[0]
  prove every square in 0..max_squares {
    if leads_to(context.words, board, root, 0, square, node) {
      context.is_recorded(listed, board, node)
    }
  } by {
    covered_trail_is_recorded(context, listed, [first_trail], first_trail, root, Case {
      board,
      square,
      target: node,
    })
  }

  unfold context.has_listed(listed, found.all, found.word_ends)
  if listed[number].placements.find_where(needed => context.has_placement(board, needed))
      is some(at) {
    needed = found.all[start_of(found.word_ends, number) + at]
    code_agrees(context.fields, context.members, board, needed)
  }
}

proof fn member_is_covered(context: Context, listed: [Listed], found: Placements, board: Grid) {
  spec code = context.fields.code_of(context.members, board)

  require context.has_all(listed, found), context.members.has(board)

  claim score_of(context.words, board) <= found.words_had(code)

  nodes = rules.scoring_nodes(context.words, board)
  numbers = range_list(0, found.word_ends.size)
  had = numbers.filter(word => found.has_word(code, word))
  prove every node in nodes {
    had.has(context.number_of(listed, board, node))
      and listed.get(context.number_of(listed, board, node))?.node == node
  } by {
    word_is_had(context, listed, found, board, node)
    prove numbers[context.number_of(listed, board, node)] == context.number_of(listed, board, node)
  }

  pigeonhole(nodes, node => context.number_of(listed, board, node), had)
}

proof fn walk_ends(context: Context, listed: [Listed], found: Placements) {
  spec (words, members) = (context.words, context.members)

  require context.has_all(listed, found)

  claim found.is_tidy()

  claim found.cover(words, members)
  claim found.explain(words, members)

  prove every board: Grid {
    if members.has(board) {
      score_of(words, board) <= found.words_had(found.fields.code_of(members, board))
    }
  } by {
    member_is_covered(context, listed, found, board)
  }

  prove every board: Grid {
    every rival: Grid {
      if members.has(board) and members.has(rival) and found.go_along(members, board, rival) {
        score_of(words, board) <= score_of(words, rival)
      }
    }
  } by {
    prove every node in 0..words.nodes.size {
      if scores_for(words, board, node) { scores_for(words, rival, node) }
    } by {
      word_is_had(context, listed, found, board, node)
      prove every needed in found.all {
        if context.has_placement(board, needed) and context.is_spelling(needed, node) {
          scores_for(words, rival, node)
        }
      }
    }
  }
}
