// Whether a layout works on every floor, and if not, where it fails.
import ./clearance { gap_on, is_block_clear }
import ./geometry { Point }
import ./lift { Layout, Lift, Limit }
import ./reach { Reach, is_long_enough }
import ./strips { covers }
import ./survey { Landing, Name, Side, Span, Survey }
import ./wires { Pair, pairs }

pub data Verdict {
  too_tight: List<Name>,
  out_of_reach: List<Name>,
  unmeasured: List<Name>,
  conflicts: List<Text>,
  has_landings: Bool,
  has_span: Bool,
}

pub fn Verdict.fits(self) -> Bool {
  @has_landings
    and @has_span
    and @too_tight.is_empty()
    and @out_of_reach.is_empty()
    and @unmeasured.is_empty()
    and @conflicts.is_empty()
}

// Whether the whole lift has the room that it needs at each wall that has been measured.
pub spec fn has_room(landing: Landing, layout: Layout, span: Span?) -> Bool {
  every side: Side {
    if landing.wall(side, span) is some(wall) {
      every block in layout.blocks() { is_block_clear(block, wall, layout.lift.room_needed(side)) }
    }
  }
}

fn is_too_tight(landing: Landing, layout: Layout, span: Span?) -> Bool {
  claim result == not has_room(landing, layout, span)

  Side.all.any(side => layout.lift.is_short_of_room(side, gap_on(landing, side, layout, span)))
}

// Whether each bracket and sill that has a limit can meet its wall, if that has been measured.
pub spec fn is_in_reach(landing: Landing, layout: Layout, span: Span?) -> Bool {
  every kind: Reach {
    if kind.applies_to(layout.lift)
        and landing.wall(kind.side, span) is some(wall)
        and layout.lift.limit(kind.side) is some(most) {
      is_long_enough(kind, layout, wall, most)
    }
  }
}

fn is_out_of_reach(landing: Landing, layout: Layout, span: Span?) -> Bool {
  claim result == not is_in_reach(landing, layout, span)

  Reach.all.any(it => layout.lift.is_over_limit(it.side, it.length_at(landing, layout, span)))
}

pub fn judge(survey: Survey, layout: Layout) -> Verdict {
  // The landings that are named are those that fail, and no others.
  claim result.too_tight
    == survey.landings.filter(it => not has_room(it, layout, survey.span)).map(it => it.name)
  claim result.out_of_reach
    == survey.landings.filter(it => not is_in_reach(it, layout, survey.span)).map(it => it.name)
  claim result.unmeasured
    == survey.landings.filter(it => not it.has_all_readings()).map(it => it.name)

  // The harm: a lift that's said to fit never runs into a wall, or past one that nobody measured.
  claim if result.fits() {
    every landing in survey.landings {
      every side: Side {
        landing.wall(side, survey.span) is some(wall)
          and every block in layout.blocks() { is_block_clear(block, wall, 0) }
      }
    }
  }

  // The harm: in a lift that's said to fit, no bracket or sill is too short for its wall.
  claim if result.fits() {
    every landing in survey.landings {
      every kind: Reach {
        if kind.applies_to(layout.lift) and layout.lift.limit(kind.side) is some(most) {
          landing.wall(kind.side, survey.span) is some(wall)
            and is_long_enough(kind, layout, wall, most)
        }
      }
    }
  }

  claim result.has_span == (survey.span is not none)

  // It fits whenever nothing is wrong, so a verdict can't be safe by refusing everything.
  claim result.fits()
    == (survey.span is not none
      and not survey.landings.is_empty()
      and layout.lift.conflicts().is_empty()
      and strips.conflicts(layout).is_empty()
      and every landing in survey.landings {
        landing.has_all_readings()
          and has_room(landing, layout, survey.span)
          and is_in_reach(landing, layout, survey.span)
      })

  Verdict {
    too_tight: survey.landings
      .filter(it => is_too_tight(it, layout, survey.span))
      .map(it => it.name),
    out_of_reach: survey.landings
      .filter(it => is_out_of_reach(it, layout, survey.span))
      .map(it => it.name),
    unmeasured: survey.landings.filter(it => not it.has_all_readings()).map(it => it.name),
    conflicts: layout.lift.conflicts() + strips.conflicts(layout),
    has_landings: not survey.landings.is_empty(),
    has_span: survey.span is not none,
  }
}

// The harm: no limit alters a clearance, or which landings are too tight.
pub proof fn limits_alter_no_clearance(
  survey: Survey,
  layout: Layout,
  rail_limit: Limit?,
  sill_limit: Limit?,
  weight_limit: Limit?,
) {
  spec limited = Layout {
    ..layout,
    lift: Lift { ..layout.lift, rail_limit, sill_limit, weight_limit },
  }

  claim every landing in survey.landings {
    every side: Side {
      gap_on(landing, side, limited, survey.span) == gap_on(landing, side, layout, survey.span)
    }
  }

  claim judge(survey, limited).too_tight == judge(survey, layout).too_tight
}

// The harm: a template that fits can be put together. No two boards cross, apart from the spine,
// and the spine is in no wire's way.
pub proof fn frame_can_be_built(survey: Survey, layout: Layout, point: Point, pair: Pair) {
  require judge(survey, layout).fits()

  spec boards = strips.for_layout(layout)
  spec spine = boards.size - 1
  claim every later in 0..spine {
    every earlier in 0..later {
      not (covers(boards[earlier], point) and covers(boards[later], point))
    }
  }

  claim if pairs(layout.lift).has(pair) {
    (left, right) = pair.wires(layout)
    not covers(boards[spine], left.point) and not covers(boards[spine], right.point)
  }
}

// A sentence for each reason not to cut the template. There are none if it fits.
pub fn Verdict.warnings(self) -> List<Text> {
  claim result.is_empty() == @fits()
  claim @too_tight.is_empty() or result.has("Fails at {name_landings(@too_tight)}")
  claim @out_of_reach.is_empty() or result.has("Out of reach at {name_landings(@out_of_reach)}")
  claim @unmeasured.is_empty() or result.has("Readings missing at {name_landings(@unmeasured)}")
  claim @has_span or result.has("T1 to T2 hasn't been measured")
  claim every conflict in @conflicts { result.has(conflict) }

  // The harm: no landing that's too tight, out of reach or short of a reading goes unnamed.
  claim every name in @too_tight {
    any warning in result { warning.contains(name) }
  }

  claim every name in @out_of_reach {
    any warning in result { warning.contains(name) }
  }

  claim every name in @unmeasured {
    any warning in result { warning.contains(name) }
  }

  var warnings = List<Text>()
  if not @too_tight.is_empty() { warnings.push("Fails at {name_landings(@too_tight)}") }
  if not @out_of_reach.is_empty() {
    warnings.push("Out of reach at {name_landings(@out_of_reach)}")
  }

  if not @unmeasured.is_empty() {
    warnings.push("Readings missing at {name_landings(@unmeasured)}")
  }

  if not @has_landings { warnings.push("No landing has been measured") }
  if not @has_span { warnings.push("T1 to T2 hasn't been measured") }
  warnings + @conflicts
}

// Each name in turn, with a comma between one and the next.
pub spec fn listed(names: [Name]) -> [u8] {
  last = names.last() else return []
  if names.size == 1 {
    last.bytes
  } else {
    listed(names[..names.size - 1]) + ", ".bytes + last.bytes
  }
}

pub fn name_landings(names: [Name]) -> Text {
  claim result.bytes
    == (if names.size == 1 { "landing " } else { "landings " }).bytes + listed(names)
  claim every name in names { result.contains(name) }

  "{if names.size == 1 { "landing" } else { "landings" }} {names.join(", ")}"
}
